import ../samples/samples

expect format_of(samples.door[..signature_size]) == :png and format_of(samples.turned) == :jpeg

expect format_of(samples.gif) is none
  and format_of("Shopping list") is none
  and format_of([]) is none

expect stored_size(samples.wide) == (4097, 100) and stored_size(samples.turned) == (400, 300)
expect stored_size(samples.door[..20]) is none and stored_size(samples.turned[..60]) is none

test "a JPEG's size isn't taken from the small copy that a camera puts inside it" {
  small_copy: List<u8> = [0xff, 0xe1, 0, 11, 0xff, 0xc0, 0, 17, 8, 0, 120, 0, 160]
  padding: List<u8> = [0, 0xff]
  expect stored_size(concat([samples.turned[..2], small_copy, padding, samples.turned[2..]]))
    == (400, 300)
}
