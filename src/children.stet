// The children who may be out in the yard.

pub const rival_name = "Wren"

pub type Child =
  | ada
  | bo
  | cleo
  | dev
  | elif
  | finn
  | gus
  | hana
  | ivo
  | juno
  | kofi
  | lena
  | milo
  | noor
  | otto
  | pia

// Every name has at most four letters, so that it fits in a square of the map.
pub fn Child.first_name(self) -> Text { "{@name[..1].upper_ascii()}{@name[1..]}" }

expect Child.hana.first_name() == "Hana"
expect Child.all.all(child => child.first_name().size <= 4)
