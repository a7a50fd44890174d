// Record types that are declared in one module and sampled in another, as in most real programs.
// Each has a region of "north" and an amount of 200.

import stratify

pub data Public { region: Text, amount: u8 }

pub fn Public.example() -> Public { Public { region: "north", amount: 200 } }

pub type Private { region: Text, amount: u8 }

pub Private is stratify.Readable { may read }

pub fn Private.example() -> Private { Private { region: "north", amount: 200 } }

pub fn Private.is_northern(self) -> Bool { @region == "north" }

// Other modules can't name the types of this one's fields.
pub type Opaque { region: Region, amount: Amount, history: History }

type Region = north | south
type Amount = Int where 0 <= it <= 255
type History { notes: List<Text> = [] }

pub Opaque is stratify.Readable { may read }

pub fn Opaque.example() -> Opaque { Opaque { region: :north, amount: 200, history: History {} } }

// No line lends this one's fields, so the private variant needs one of its own.
pub data HalfPublic { region: Region, amount: Amount }

pub Region is stratify.FieldType

pub fn HalfPublic.example() -> HalfPublic { HalfPublic { region: :north, amount: 200 } }

pub type Generic<T: Owned> { payload: T, pub readonly region: Text, amount: u8 }

pub Generic<T: Owned + stratify.FieldType> is stratify.Readable { may read }

pub fn Generic.example(take payload: T) -> Generic<T> {
  Generic { payload, region: "north", amount: 200 }
}

// The skipped field comes first, so it would shift the others' positions if anything did.
pub type Skipping { password: Text = "", region: Text, amount: u8 }

pub Skipping is stratify.Readable {
  may read
  skip password
}

pub fn Skipping.example() -> Skipping { Skipping { region: "north", amount: 200 } }
