// Where a redirect leads, and whether it may be followed.
import client
import url
import web

// The most redirects that one attempt follows.
pub type MaxRedirects = Int where 0 <= it <= 10

pub table Refusal | message: Str {
  too_many        | "it gave one redirect too many"
  no_address      | "it gave a redirect with no usable http or https address"
  downgrade       | "it gave a redirect from https to http"
}

pub fn is_redirect(status: Int) -> Bool { status is 301 | 302 | 303 | 307 | 308 }

// The whole address that a Location names, in a response from `base`. Its escapes and its query are
// left as they're spelled, since it may be signed.
pub fn resolve(base: Str, location: [u8]) -> Text? {
  if location.is_empty() { return none }
  whole = try url.resolve_as_written(base, try web.escape_reference(location))

  // `normalize_url` would take ws: for http:. It's needed for a host that ends in a dot.
  if whole.cut(':').0.lower_ascii() is not "http" | "https" { return none }
  address = copy Str(client.normalize_url(whole))
  client.validate_url(address) catch _ { return none }
  address
}
