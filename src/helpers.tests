// Short ways for the tests to write lengths.
import ./units { Length, LengthAmount }

pub fn meters(amount: LengthAmount) -> Length { Length { amount, unit: :m } }
pub fn feet(amount: LengthAmount) -> Length { Length { amount, unit: :ft } }
