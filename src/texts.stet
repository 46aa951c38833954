// Text that people write.

// Postgres can't store a NUL.
pub type Storable = Text where not it.has('\0'), "must not have a NUL character"

// What people call an account, a project, a bed or a species.
pub type Name = Storable
  where not it.is_blank() and it.char_count() <= 200,
    "must have 1 to 200 characters, and not be blank"

// A note on a request or a package, or the reason for rejecting one.
pub type Remark = Storable
  where not it.is_blank() and it.char_count() <= 2000,
    "must have 1 to 2,000 characters, and not be blank"
