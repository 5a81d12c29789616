// Helpers for tests that spell routes and messages out by hand.
import codec
import ./attribute_text
import ./attributes { Attributes }

// Reads attributes as a plan's line gives them.
pub fn route_of(words: Str) -> Attributes { attribute_text.parse(words.words().list()) }

pub fn hex(text: Str) -> List<u8> { codec.from_hex(text.replace(" ", "")) else panic("bad hex") }

pub fn message(code: u8, body: [u8]) -> List<u8> {
  concat([List.filled(16, u8(0xff)), u16(19 + body.size).be_bytes(), [code], body])
}

// The two sides' OPENs, which differ in their identifiers.
pub fn open(capabilities: Str) -> List<u8> { open_from(64500, "c0000201", capabilities) }
pub fn reply(capabilities: Str) -> List<u8> { open_from(64500, "c0000202", capabilities) }

pub fn open_from(network: Int, id: Str, capabilities: Str = "") -> List<u8> {
  (head, value) = (hex("04 {network.hex(4)} 005a {id}"), hex(capabilities))
  message(1, concat([head, [u8(value.size + 2), 2, u8(value.size)], value]))
}

pub const four_byte_capability = "41 04 0000fbf4"

pub fn update(withdrawn: Str, attributes: Str, announced: Str) -> List<u8> {
  message(2, counted(hex(withdrawn)) + counted(hex(attributes)) + hex(announced))
}

fn counted(bytes: [u8]) -> List<u8> { concat([u16(bytes.size).be_bytes(), bytes]) }
