// Record types that are declared in one module and sampled in another, as in most real programs.

import stratify

pub type Private { region: Text, amount: u8 }

pub Private is stratify.Readable { may read }

pub fn Private.new(region: Str, amount: u8) -> Private { Private { region, amount } }
