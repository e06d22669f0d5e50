// The members in every test. Wherever there's a chair it's Ann, and only Al shares an organization
// with anyone.
import ./member { Member }

pub const ann = Member { name: "ann", organization: "acme" }
pub const al = Member { name: "al", organization: "acme" }
pub const bo = Member { name: "bo", organization: "bolt" }
pub const cy = Member { name: "cy", organization: "core" }
pub const di = Member { name: "di", organization: "dyn" }
