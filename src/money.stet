// Worth is money in thousandths of a cent. A rate in cents a metre, times a length in millimetres,
// is a whole number of those, so nothing is rounded until a figure is shown in cents.
//
// Spec functions and tests don't use this file, so that a slip here can't change them too.
const worth_per_cent = 1000

pub inline fn worth_of_cents(cents: Int) -> Int { cents * worth_per_cent }

pub inline fn cents_rounded_down(worth: Int) -> Int { worth.floor_div(worth_per_cent) }

pub inline fn cents_rounded_up(worth: Int) -> Int { worth.ceil_div(worth_per_cent) }
