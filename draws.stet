// Makes exact weighted choices from scarce random digits of any base.

pub module

import ./digits

pub type Base = digits.Base

pub type Digits = digits.Digits
pub type BadDigits = digits.BadDigits
