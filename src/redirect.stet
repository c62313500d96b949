// Where a redirect leads, and whether it may be followed.
import client
import url
import web

// The most redirects that one attempt follows.
pub type MaxRedirects = Int where 0 <= it <= 10

pub table Refusal | message: Str {
  too_many        | "it gave more redirects than --redirects allows"
  no_address      | "it gave a redirect with no usable http or https address"
  downgrade       | "it gave a redirect from https to http"
}

pub fn is_redirect(status: Int) -> Bool { status is 301 | 302 | 303 | 307 | 308 }

// The whole address that a Location names, in a response from `base`. The rest of it is left as
// it's spelled, since it may be signed.
pub fn resolve(base: Str, location: [u8]) -> Text? {
  if location.is_empty() { return none }
  address = try url.resolve_as_written(base, try web.escape_reference(location))
  client.validate_url(address) catch _ { return none }
  address
}
