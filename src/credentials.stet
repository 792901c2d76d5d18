// The things that a customer proves who they are with, and is contacted at. The bank's other
// systems hold and verify the secrets, and this service only knows each credential by its id.
import unicode

// The bank's own id for a customer or a credential. It has to be safe in a path.
pub type Id = Text where is_id(it), "must be 1 to 64 letters, digits, hyphens or underscores"

fn is_id(text: Str) -> Bool {
  1 <= text.size <= 64 and text.bytes.all(b => b.is_letter() or b.is_digit() or b is '-' | '_')
}

// A customer has at most one credential of a single kind, so adding one displaces the last.
pub table Kind      | is_single: Bool | is_proof: Bool {
  identity_document | false           | true
  password          | true            | true
  phone             | true            | true
  email             | true            | true
  address           | true            | false
  recovery_codes    | true            | true
  device            | false           | true
  session           | false           | true
}

// A contact's number or address, or a label for any other credential, such as "Olena's tablet".
pub type Detail = Text where 1 <= it.size <= 500

// A contact's name is its number or address, since that can be added again under a new id. Any
// other's is its id. An older build may have named a contact in another way (contact_names.stet).
pub data Credential { id: Id, kind: Kind, name: Text, detail: Detail? }

// Returns none for a contact whose detail is missing or malformed.
pub fn Credential.new(id: Id, kind: Kind, detail: Detail?) -> Credential? {
  name: Text = match kind {
    :phone => try phone_name(try detail)
    :email => try email_name(try detail)
    :address => try address_name(try detail)
    :identity_document | :password | :recovery_codes | :device | :session => copy id
  }

  Credential { id, kind, name, detail }
}

// Only the international form is accepted, so that a number has one spelling.
fn phone_name(number: Str) -> Text? {
  digits = try number.strip_prefix("+")
  is_valid = 7 <= digits.size <= 15 and digits[0] != '0' and digits.bytes.all(b => b.is_digit())
  if is_valid { copy number } else { none }
}

fn email_name(email: Str) -> Text? {
  [user, domain] = email.split('@').list() else return none
  has_blank = email.char_list().any(c => c.is_space() or c.is_unsafe_to_print())
  if user.is_empty() or domain.is_empty() or has_blank { return none }

  // `name_key` would also take ß for ss, and those are different domains.
  unicode.nfc(unicode.fold_simple(unicode.nfd(email)))
}

fn address_name(address: Str) -> Text? {
  name = unicode.words(unicode.name_key(address)).join(" ")
  if name.is_empty() { none } else { name }
}

// What a credential is in the world, under whichever id. Revocations, thefts and holds are of that.
pub data Thing { kind: Kind, name: Str }

pub fn Credential.thing(self) -> Thing { Thing { kind: @kind, name: @name } }
