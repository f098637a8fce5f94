// The wholesaler's catalog.

pub type Climate = room | fridge

// A product's batch numbers begin with its code.
pub table Product | code: Str | title: Str           | pack: Str       | packs_per_case: u8 | climate: Climate {
  amoxicillin     | "AMX"     | "Amoxicillin 500 mg" | "21 capsules"   | 12                 | :room
  apixaban        | "APX"     | "Apixaban 5 mg"      | "56 tablets"    | 6                  | :room
  atorvastatin    | "ATV"     | "Atorvastatin 20 mg" | "28 tablets"    | 24                 | :room
  insulin         | "INS"     | "Insulin glargine"   | "5 pens"        | 4                  | :fridge
  latanoprost     | "LAT"     | "Latanoprost drops"  | "2.5 ml bottle" | 10                 | :fridge
  losartan        | "LOS"     | "Losartan 50 mg"     | "28 tablets"    | 12                 | :room
  metformin       | "MET"     | "Metformin 500 mg"   | "84 tablets"    | 20                 | :room
  omeprazole      | "OME"     | "Omeprazole 20 mg"   | "28 capsules"   | 24                 | :room
  salbutamol      | "SAL"     | "Salbutamol inhaler" | "200 doses"     | 10                 | :room
  sertraline      | "SER"     | "Sertraline 50 mg"   | "28 tablets"    | 16                 | :room
}

// The form refuses larger numbers, which are slips of the finger and wouldn't fit in a crate.
pub type Cases = Int where 0 <= it <= 99
pub type LoosePacks = Int where 0 <= it <= 999

// An amount as people count it. Every rule works in packs.
pub data Quantity { cases: Cases = 0, loose: LoosePacks = 0 }

pub fn Quantity.in_packs(self, product: Product) -> Size {
  @cases * Int(product.packs_per_case) + @loose
}

expect Quantity { cases: 2, loose: 5 }.in_packs(:amoxicillin) == 29
expect Quantity { cases: 2, loose: 5 }.in_packs(:insulin) == 13
expect Quantity { cases: 99, loose: 999 }.in_packs(:omeprazole) == 3375

// The claims take the catalog as given, and saved deliveries are counted in its cases.
expect Product.all.map(it => "{it.code} {it.packs_per_case}").join(", ")
  == "AMX 12, APX 6, ATV 24, INS 4, LAT 10, LOS 12, MET 20, OME 24, SAL 10, SER 16"

expect Product.all.filter(it => it.climate == :fridge) == [:insulin, :latanoprost]
