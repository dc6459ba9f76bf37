// The two sides of a claim, and the record of who did something for one of them.

pub table Side | title: Str {
  owner        | "Owner"
  customer     | "Customer"
}

pub table Side.other(self) -> Side {
  :owner    => :customer
  :customer => :owner
}

// `name` is what the person was called at the time, so renaming an account rewrites no history.
// People choose their own names, but `email` is an address that they've shown is theirs. It's empty
// in what the first release saved.
pub data Signature { side: Side, person_id: Text, name: Text, email: Text = "", at: Moment }
