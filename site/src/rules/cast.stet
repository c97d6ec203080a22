// The addresses, providers and customers, all of them invented.

// The numbers come from ranges that are set aside for documentation.
pub table Address | label: Str | number: Str    | is_new: Bool {
  alder           | "Alder"    | "192.0.2.11"   | false
  birch           | "Birch"    | "192.0.2.12"   | false
  cedar           | "Cedar"    | "192.0.2.13"   | false
  dogwood         | "Dogwood"  | "203.0.113.41" | true
  elm             | "Elm"      | "203.0.113.42" | true
  fir             | "Fir"      | "203.0.113.43" | true
}

pub type Percent = Int where 0 <= it <= 100

// `percent` is the provider's part of every mailing list.
pub table Provider | label: Str  | percent: Percent {
  heronmail        | "Heronmail" | 40
  quillbox         | "Quillbox"  | 30
  yonder           | "Yonder"    | 20
  tinpost          | "Tinpost"   | 10
}

expect Provider.all.sum(provider => Int(provider.percent)) == 100

// `home` is where both of the customer's streams start.
pub table Sender | label: Str           | home: Address {
  pennywhistle   | "Pennywhistle Deals" | :alder
  larkspur       | "Larkspur Books"     | :alder
  okapi          | "Okapi Travel"       | :alder
  fernway        | "Fernway Fitness"    | :birch
  marlow         | "Marlow Playhouse"   | :birch
  brightloom     | "Brightloom Home"    | :cedar
  saffron        | "Saffron Kitchen"    | :cedar
  juniper        | "Juniper Pets"       | :dogwood
}
