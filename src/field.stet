// Finite fields. An element is a polynomial, whose coefficients are its digits in base `prime`.

pub type Field {
  pub readonly order: Int,
  prime: Int,
  powers: List<Int>,  // of a generator, so every element but 0 is here once
  logs: List<Int>,
}

// Returns the prime that `n` is a power of, if there's one.
pub fn prime_base(n: Int) -> Int? {
  if n < 2 { return none }

  var prime = 2, rest = n
  while n % prime != 0 { prime += 1 }
  while rest % prime == 0 { rest /= prime }
  if rest == 1 { prime } else { none }
}

pub fn Field.new(order: Int) -> Field {
  prime = prime_base(order) else panic("a field's order is a prime power")
  for remainder in 1..order {
    powers = powers_of_x(order, prime, remainder) else continue
    var logs = List.filled(order, 0)
    for exponent, element in powers { logs[element] = exponent }
    return Field { order, prime, powers, logs }
  }

  panic("every finite field has a primitive polynomial")
}

// Raises the generator to any power, even a negative one.
pub fn Field.power(self, exponent: Int) -> Int { @powers[exponent.floor_mod(@order - 1)] }

pub fn Field.log(self, element: Int) -> Int {
  require element != 0

  @logs[element]
}

pub fn Field.add(self, a: Int, b: Int) -> Int { add_multiple(a, b, 1, @prime) }

pub fn Field.subtract(self, a: Int, b: Int) -> Int { add_multiple(a, b, @prime - 1, @prime) }

pub fn Field.multiply(self, a: Int, b: Int) -> Int {
  if a == 0 or b == 0 { 0 } else { @power(@log(a) + @log(b)) }
}

pub fn Field.inverse(self, element: Int) -> Int { @power(-@log(element)) }

// Returns 1, x, x² and so on, where the first power that's too large to be an element stands for
// `remainder`. Returns none unless they go through every element but 0 before they're back at 1.
fn powers_of_x(order: Int, prime: Int, remainder: Int) -> List<Int>? {
  var powers = List<Int>(), element = 1
  for exponent in 0..order - 1 {
    if exponent > 0 and element == 1 { return none }
    powers.push(element)
    shifted = element * prime
    element = add_multiple(shifted % order, remainder, shifted / order, prime)
  }

  if element == 1 { powers } else { none }
}

// Returns a + b × factor, a digit at a time and with no carries.
fn add_multiple(a: Int, b: Int, factor: Int, prime: Int) -> Int {
  var sum = 0, place = 1
  while place <= max(a, b) {
    sum += (a / place + b / place * factor) % prime * place
    place *= prime
  }

  sum
}

expect prime_base(49) == 7 and prime_base(2) == 2 and prime_base(36) is none
expect prime_base(1) is none

test "the field laws hold" {
  field = Field(each(2, 3, 4, 7, 8, 9, 16, 25, 27))
  for a in 0..field.order {
    if a != 0 { expect field.multiply(a, field.inverse(a)) == 1 }
    for b in 0..field.order {
      expect field.add(field.subtract(a, b), b) == a
      for c in 0..field.order {
        expect field.multiply(a, field.add(b, c))
          == field.add(field.multiply(a, b), field.multiply(a, c))
      }
    }
  }
}
