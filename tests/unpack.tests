// The limit on unpacking. The round trips are in depthplanes.tests.

import depthplanes { Scan, Tolerance, TooLarge, pack }
import /src/forgeries { empty_file }
import /src/scenes { drawn }

test "a small file of over 50,000,000 pixels opens, but isn't unpacked" {
  opened = Scan.open(empty_file(10_000, 5001))
  expect opened.depth_at(9999, 5000) is none
  expect opened.unpack() fails TooLarge { width: 10_000, height: 5001, limit: 50_000_000 }
}

test "a picture unpacks with a limit that admits it, and with no lower one" {
  original = drawn(4, 4, (x, y) => 1000 + x + y)
  opened = Scan.open(pack(original, Tolerance.exact()))
  expect opened.unpack(each(16, 17, Int.max_value())) == original
  limit = each(15, 0, -1, Int.min_value())
  expect opened.unpack(limit) fails TooLarge { width: 4, height: 4, limit: limit }
}

test "a refusal says how large the picture is, and what the limit was" {
  expect "{TooLarge { width: 4, height: 5, limit: 15 }}"
    == "a picture of 4 by 5 is over the limit of 15 pixels for unpacking"
}

test "the largest file with no readings can be read, apart from unpacking it" {
  file = empty_file(65_535, 65_535)
  expect file.size == 1_441_811
  opened = Scan.open(file)
  expect opened.outlines().is_empty() and opened.depth_at(65_534, 65_534) is none
  expect opened.unpack() fails TooLarge { width: 65_535, height: 65_535, limit: 50_000_000 }
}
