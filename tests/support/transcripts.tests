// Two whole transcripts, which a pool has to write and a replay has to accept.

// Its sums were checked by hand.
pub const worked: Str = """
  headroom 10
    The pool is a value below a size. It starts with value 0 and size 1.
    A draw takes waiting digits, oldest first, until the size is a multiple of its
    tickets, or is at least tickets * headroom, or no digits are left.
    Digits, tickets and options count from 0, so a die's 1 is the digit 0.

  feed base 6 digits 5 2

  draw range 1 to 20
    tickets: 20, one for each number
    take 5: value 0 * 6 + 5 = 5, size 1 * 6 = 6
    take 2: value 5 * 6 + 2 = 32, size 6 * 6 = 36
    deal: size 36 = 20 * 1 + 16, so 1 to each ticket
    reject: value 32 is at least 20 * 1, so it's in no ticket
    keep: value 32 - 20 * 1 = 12, size 36 - 20 * 1 = 16
    no result: more digits are needed

  feed base 10 digits 7 4 1

  draw range 1 to 20
    tickets: 20, one for each number
    take 7: value 12 * 10 + 7 = 127, size 16 * 10 = 160
    deal: size 160 = 20 * 8 + 0, so 8 to each ticket
    find: value 127 = 15 * 8 + 7, so ticket 15, and 1 + 15 = 16
    keep: value 127 - 15 * 8 = 7, size 1 * 8 = 8
    result 1: 16

  draw choice 20 0 50
    tickets: 7, split among the options as 2 0 5
    take 4: value 7 * 10 + 4 = 74, size 8 * 10 = 80
    deal: size 80 = 7 * 11 + 3, so 11 to each ticket
    find: value 74 = 6 * 11 + 8, so ticket 6, and option 2 holds tickets 2 to 6
    keep: value 74 - 2 * 11 = 52, size 5 * 11 = 55
    result 2: option 2

  draw flip 1 in 3
    tickets: 3, split between heads and tails as 1 2
    deal: size 55 = 3 * 18 + 1, so 18 to each ticket
    find: value 52 = 2 * 18 + 16, so ticket 2, and tails holds tickets 1 to 2
    keep: value 52 - 1 * 18 = 34, size 2 * 18 = 36
    result 3: tails

  end with 3 results, value 34, size 36 and 1 digit waiting

  """

// Its sums were checked by hand too.
pub const worked_raffles: Str = """
  headroom 1
    The pool is a value below a size. It starts with value 0 and size 1.
    A draw takes waiting digits, oldest first, until the size is a multiple of its
    tickets, or is at least tickets * headroom, or no digits are left.
    Digits, tickets and options count from 0, so a die's 1 is the digit 0.

  feed base 10 digits 4 1 9 3

  open raffle 1 on choice 4 1 0 6
    A place passes over this raffle's earlier winners, whose weights now count as 0.
    Each weight that's left is divided by the greatest common factor of all that are
    left, and its option holds that many tickets, in the order of this list. So an
    option's first ticket is the weight left before it, divided by that factor.

  open raffle 2 on range 11 to 15
    A place passes over this raffle's earlier winners. Each number that's left holds
    one ticket, in order. So the winner is the range's lowest number, plus the ticket,
    plus the count of earlier winners that are below it.

  draw place 1 of raffle 1
    tickets: weight left 11 / common factor 1 = 11
    take 4: value 0 * 10 + 4 = 4, size 1 * 10 = 10
    take 1: value 4 * 10 + 1 = 41, size 10 * 10 = 100
    deal: size 100 = 11 * 9 + 1, so 9 to each ticket
    find: value 41 = 4 * 9 + 5, so ticket 4, and option 1 holds ticket 4
    holder: weight left before it 4 / 1 = 4, its own weight 1 / 1 = 1
    keep: value 41 - 4 * 9 = 5, size 1 * 9 = 9
    result 1: option 1

  draw place 2 of raffle 1
    tickets: weight left 10 / common factor 2 = 5
    deal: size 9 = 5 * 1 + 4, so 1 to each ticket
    reject: value 5 is at least 5 * 1, so it's in no ticket
    keep: value 5 - 5 * 1 = 0, size 9 - 5 * 1 = 4
    take 9: value 0 * 10 + 9 = 9, size 4 * 10 = 40
    deal: size 40 = 5 * 8 + 0, so 8 to each ticket
    find: value 9 = 1 * 8 + 1, so ticket 1, and option 0 holds tickets 0 to 1
    holder: weight left before it 0 / 2 = 0, its own weight 4 / 2 = 2
    keep: value 9 - 0 * 8 = 9, size 2 * 8 = 16
    result 2: option 0

  draw place 1 of raffle 2
    tickets: 5, one for each number that's left
    deal: size 16 = 5 * 3 + 1, so 3 to each ticket
    find: value 9 = 3 * 3 + 0, so ticket 3, and 11 + 3 + 0 passed over = 14
    keep: value 9 - 3 * 3 = 0, size 1 * 3 = 3
    result 3: 14

  draw place 2 of raffle 2
    tickets: 4, one for each number that's left
    take 3: value 0 * 10 + 3 = 3, size 3 * 10 = 30
    deal: size 30 = 4 * 7 + 2, so 7 to each ticket
    find: value 3 = 0 * 7 + 3, so ticket 0, and 11 + 0 + 0 passed over = 11
    keep: value 3 - 0 * 7 = 3, size 1 * 7 = 7
    result 4: 11

  end with 4 results, value 3, size 7 and 0 digits waiting

  """
