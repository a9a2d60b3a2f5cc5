// A whole design as the fragment of an address, which a browser never sends to a server.
import bytes
import codec
import crc
import ./design { Design }
import ./plan { Plan, are_alike }

// Base64 can end in a dash, which a chat may take for punctuation and leave out of the link.
const ending = ".nest"

// A checksum comes first, so that a link that's altered on its way doesn't open some other nest.
pub fn fragment_for(design: Design) -> Text { sealed(bytes.encode(Plan.of(design))) }

fn sealed(body: [u8]) -> Text {
  var whole = List<u8>()
  whole.put_be32(crc.crc32(0, body))
  whole.extend(body)
  codec.base64_with(whole, codec.base64_url_safe) + ending
}

pub fn design_in(fragment: Str) -> Design? {
  claim if result is some(design) { design.is_valid() }

  whole = try codec.from_base64_exact(try fragment.strip_suffix(ending), codec.base64_url_safe)
  checksum = try whole.be32(0)
  if checksum != crc.crc32(0, whole[4..]) { return none }
  (try bytes.try_decode<Plan>(whole[4..])).restored()
}

pub proof fn a_link_opens_what_was_copied(design: Design) {
  require design.is_valid()
  claim if fragment_for(design) returns fragment {
    if design_in(fragment) returns read { read is some(opened) and are_alike(opened, design) }
  }

  plan.a_design_is_restored_as_it_was(design)
}
