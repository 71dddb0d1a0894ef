// What the library's whole numbers of any size lack.
import big { Integer }

pub fn lesser(a: Integer, b: Integer) -> Integer {
  if a.compare(b) <= 0 { a } else { b }
}
