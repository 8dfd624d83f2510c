// Reads a line that the player typed.
import ./game { last_year }
import ./grid { Pull }
import ./tree { Number }

pub type Years = Int where 1 <= it <= last_year

pub type Command =
  | cut(Number)
  | snip(Number)
  | tie(Number, Pull)
  | undo
  | next(Years)
  | buds(Number)
  | ahead
  | look
  | map
  | kites
  | help
  | quit

pub table Mistake | advice: Str {
  bad_cut         | "Name one branch to cut, as in: cut 3"
  bad_snip        | "Name one branch to snip, as in: snip 3"
  bad_tie         | "Name a branch and left, right, up or down, as in: tie 3 down"
  bad_next        | "Give a number of years from 1 to 60, as in: next 5"
  bad_buds        | "Name one branch, as in: buds 3"
  short_next      | "Type next in full to give a number of years, as in: next 5"
  short_quit      | "Type quit in full to end the game, since it isn't saved."
  unknown         | "That isn't a command. Type help to see them."
}

// Returns none for a blank line.
pub fn parse(line: Str) -> Command? {
  lowered = line.lower_ascii()
  words = lowered.words().list()
  match words {
    [] => none
    ["cut" | "c", number] => :cut(number.to_int() else fail Mistake.bad_cut)
    ["cut" | "c", ..] => fail Mistake.bad_cut
    ["snip" | "s", number] => :snip(number.to_int() else fail Mistake.bad_snip)
    ["snip" | "s", ..] => fail Mistake.bad_snip
    ["tie" | "t", number, pull] => :tie(
      number.to_int() else fail Mistake.bad_tie,
      Pull.from_name(pull) else fail Mistake.bad_tie,
    )
    ["tie" | "t", ..] => fail Mistake.bad_tie
    ["next" | "n"] => :next(1)
    ["next", years] => {
      count = years.to_int() else fail Mistake.bad_next
      :next(Years.of(count) else fail Mistake.bad_next)
    }
    ["next", ..] => fail Mistake.bad_next
    ["n", ..] => fail Mistake.short_next
    ["buds" | "b", number] => :buds(number.to_int() else fail Mistake.bad_buds)
    ["buds" | "b", ..] => fail Mistake.bad_buds
    ["undo" | "u"] => :undo
    ["ahead" | "a"] => :ahead
    ["look" | "l"] => :look
    ["map" | "m"] => :map
    ["kites" | "k"] => :kites
    ["help" | "h" | "?"] => :help
    ["quit"] => :quit
    ["q"] => fail Mistake.short_quit
    else => fail Mistake.unknown
  }
}

test "commands are read in any case and spacing, and by their first letters" {
  expect parse(each("cut 12", "  CUT\t12 ", "c 12")) == :cut(12)
  expect parse(each("snip 3", "S 3")) == :snip(3)
  expect parse(each("tie 4 down", "t 4 Down")) == :tie(4, :down)
  expect parse(each("next", "n", "next 1")) == :next(1)
  expect parse("next 60") == :next(60)
  expect parse(each("buds 3", "B 3")) == :buds(3)
  expect parse(each("ahead", "a")) == :ahead
  expect parse(each("", " \t")) is none
}

test "a move is read as the branch and the way that were typed" (number: Int, pull: Pull) {
  expect parse("cut {number}") == :cut(number)
  expect parse("snip {number}") == :snip(number)
  expect parse("tie {number} {pull.name}") == :tie(number, pull)
}

test "a line that's wrong says how" {
  expect parse(each("cut", "cut x", "cut 1 2", "cut 99999999999999999999")) fails :bad_cut
  expect parse(each("snip", "s", "snip x", "snip 1.5", "snip 2 3")) fails :bad_snip
  expect parse(each("tie", "tie 2", "tie left 2", "tie 2 sideways")) fails :bad_tie
  expect parse(each("next 0", "next -1", "next 61", "next year", "next 1 2")) fails :bad_next
  expect parse(each("buds", "b", "buds x", "buds 1.5", "buds 1 2")) fails :bad_buds
  expect parse(each("prune 2", "quit now", "ahead 2", "é")) fails :unknown
}

test "a number of years, and quitting, need the command in full" {
  expect parse(each("n 14", " N\t1", "n x", "n 0", "n 1 2")) fails :short_next
  expect parse(each("q", " Q ")) fails :short_quit
  expect parse("q now") fails :unknown
}
