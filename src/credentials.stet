// The things that a customer proves who they are with, and is contacted at. The bank's other
// systems hold and verify the secrets, and this service only knows each credential by its id.

// The bank's own id for a customer or a credential. It has to be safe in a path.
pub type Id = Text where is_id(it), "must be 1 to 64 letters, digits, hyphens or underscores"

fn is_id(text: Str) -> Bool {
  1 <= text.size <= 64 and text.bytes.all(b => b.is_letter() or b.is_digit() or b is '-' | '_')
}

pub type Kind = identity_document

pub data Credential { id: Id, kind: Kind }
