// A register in the old format. The old program made it, by adding the first three of these
// diagrams and then the rest.
import codec

pub const old_diagrams =
  "1 -2 3 -1 2 -3\n1 -2 3 -4 2 -1 4 -3\n[]\n1 -1\n1 -1 2 -2 3 -3\n1 2 3 -1 -2 -3"

const old_hex =
  "4b4e4f545245473182e05df2b8a1023df6fcfaeb01000000000000007006a404e544877bf39650a9823df6fc"
    + "faeb0100000000000000800200823df6fcfa4000823df6fcfa410001823df6fcfaeb01000000000000008002"
    + "01823df6fcfa4000823df6fcfa410001823df6fcfaeb0100000000000000d40803823df6fcfaeb0100000000"
    + "2093184e181b823df6fcfaeb01000000000000c0050c823df6fcfaeb0100000000000000800204823df6fcfa"
    + "eb010000000000403caa12823df6fcfa4100035de6a0d2ef5834a3"

pub fn old_register() -> List<u8> { codec.from_hex(old_hex) else panic("it's hex") }
