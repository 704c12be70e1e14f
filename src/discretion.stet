// An answer goes in the library, where every member can read it. This catches an expert who is
// about to copy the asker's number into one. It can't catch a number that's written some other way.
import calls
import ../share/serials { Assembly, Stamp }
import ./answers { Writing }
import ./state { Car }

// Shorter numbers turn up in ordinary advice, as in "12 volts" or "every 500 miles".
const least_telling_number = 1000

// The numbers that were swapped out are as private as the present ones.
pub fn check_keeps_secret(writing: Writing, car: Car) {
  for assembly in Assembly.all { check_stamp(writing, assembly, car.stamps.on(assembly)) }
  for swap in car.swaps { check_stamp(writing, swap.assembly, swap.removed) }
}

fn check_stamp(writing: Writing, assembly: Assembly, stamp: Stamp) {
  number = stamp.number else return
  if number >= least_telling_number and quotes("{writing.title} {writing.body}", number) {
    fail calls.invalid(
      "That quotes this car's {assembly.name} number, and every member can read the library. Please leave it out."
    )
  }

  if stamp.series_id == writing.series_id
      and writing.range.first == number
      and writing.range.last == number {
    fail calls.invalid(
      "A range of just this car's number would show it to every member. If the advice is only for this car, send a message instead."
    )
  }
}

// Whether the number is in the text by itself, and not as part of a longer one.
fn quotes(text: Str, number: Int) -> Bool {
  only_digits = text.bytes.map(byte => if byte.is_digit() { byte } else { ' ' })
  only_digits.words().list().any(run => run.utf8()?.to_int() == number)
}

expect quotes("On KE12345, use a shim.", 12345) and quotes("No. 012345", 12345)
expect not quotes("Part 123456 or 1234", 12345)
