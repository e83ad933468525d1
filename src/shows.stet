// Holds what one show has on offer.

// A show's product numbers. It never changes once it's built, so threads can share it.
pub type Show { products: Set<u64> }

export fn Show.new(products: [u64]) -> Show {
  claim every number: u64 { result.has_product(number) == products.has(number) }

  Show { products: Set.of(products) }
}

pub fn Show.has_product(self, number: u64) -> Bool { @products.has(number) }
