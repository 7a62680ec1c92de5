// NaN, for code that's generic over both floats and types that have none.

// Only NaN differs from itself.
pub fn is_nan<T: Equal>(value: T) -> Bool { value != value }

// Whether T has a NaN, as floats do and whole numbers don't.
pub spec fn has_nan<T: Owned + Equal>() -> Bool {
  any value: T { value != value }
}
