// Why a replay refused a transcript.

import ../digits { BadDigits }
import ../raffle { BadRaffle }
import ../request { BadRequest }

// A line's number counts from 1.
pub data BadTranscript { line: Size, fault: Fault }

pub type Fault =
  | unreadable  // The line isn't the headroom, feed, raffle, draw, note or end that was due.
  | bad_digits(BadDigits)
  | bad_request(BadRequest)
  | bad_raffle(BadRaffle)
  | number_too_long(Size)  // This is the limit that it's over.
  | pool_too_small
  | differs(Text)  // This is what the line should say.
  | cut_short
  | text_after_end

BadTranscript is Shown {
  fn text(self) -> Text {
    reason = match @fault {
      :unreadable => "this can't be read"
      :bad_digits(problem) => "{problem}"
      :bad_request(problem) => "{problem}"
      :bad_raffle(problem) => "{problem}"
      :number_too_long(limit) => "a number is longer than max_number_length, which is {limit}"
      :pool_too_small => "too few digits have been fed to attempt this draw"
      :differs(expected) => "this should say \"{expected}\""
      :cut_short => "the transcript stops before its last line"
      :text_after_end => "the transcript has already ended"
    }

    "line {@line}: {reason}"
  }
}
