// A register in the old format. The old program made it, by adding the first three of these
// diagrams and then the rest.
import codec

pub const old_diagrams =
  "1 -2 3 -1 2 -3\n1 -2 3 -4 2 -1 4 -3\n[]\n1 -1\n1 -1 2 -2 3 -3\n1 2 3 -1 -2 -3"

const old_hex =
  "4b4e4f545245473182e05df2b8a1023df6fcfaeb01000000000000007006a404e544877bf39650a9823df6fc"
    + "faeb0100000000000000800200823df6fcfa4000823df6fcfa410001823df6fcfaeb01000000000000008002"
    + "01823df6fcfa4000823df6fcfa410001823df6fcfaeb0100000000000000d40803823df6fcfaeb0100000000"
    + "2093184e181b823df6fcfaeb01000000000000c0050c823df6fcfaeb0100000000000000800204823df6fcfa"
    + "eb010000000000403caa12823df6fcfa4100035de6a0d2ef5834a3"

pub fn old_register() -> List<u8> { codec.from_hex(old_hex) else panic("it's hex") }

// A register from before adds retired a slot. Its second slot counts, and has the last of the adds
// in stored.tests.
const unretired_hex =
  "4b4e4f5452454732558900000000000000fa00000000000000b7ea097ca7727dc68018e76324c7da401a0100"
    + "0000000000650100000000000087986f9357ab5fb54918d01376dfa4545345474d454e540a05000000000000"
    + "000000000000000000050000000000000000000000000000004b000000000000000000000000000006000000"
    + "000040264e8373112f3ee05d83241ff46187ab1849184900a307d61a7d1c877b87abdeab14c1f1fc0000001f"
    + "1dcfab4788e73aad0001010000011f1dcfab4788e73aad0001011f00000000000032111f0000000000003805"
    + "031f8e1029c1709535e1120302a1023df6fcfaeb010000000000000060045345474d454e540a050000000000"
    + "000000000000000000000000000000403caa8373112f3ee05d83241ff46187ab18fa18891fb7ea097ca7727d"
    + "c6a107d61a7d1c877b87abdeab14c1f1fc1f00000000008847151f0000000000884715041f728cc2973eb688"
    + "9312010160"

pub fn unretired_register() -> List<u8> { codec.from_hex(unretired_hex) else panic("it's hex") }

// A register from the first version that had signs, which added these diagrams at once.
pub const signed_diagrams = "O1- U1-\n1 -1\nO1+ U1+\nO1+ U2+ O3- U4- O2+ U1+ O4- U3-"

const signed_hex =
  "4b4e4f5452454732550000000000000000000000000000000000000000000000006c734843ec8296b6890000"
    + "0000000000f600000000000000bd083cb3b9b87acfb83bc99832dbc54b5345474d454e540a05000000000000"
    + "0000000000000000004b00000000000000000000000000002005000000000000000000000000000000000000"
    + "0000583caa8373112f3ee05d83241ff46187ab1849184900a307d61a7d1c877b87abdeab14c1f1fc0000011f"
    + "1dcfab4788e73aad0001011f000000000000004000011f75ea7341bb1d3bea0003021f00000000008b47151f"
    + "00000000008b4715041f151d25fbbf59002c1818010160000101"

pub fn signed_register() -> List<u8> { codec.from_hex(signed_hex) else panic("it's hex") }
