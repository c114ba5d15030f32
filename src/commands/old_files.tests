// Files that earlier versions wrote.
import codec
import server/scenarios { run_command, write_file }
import /src/main { FakePageCache, moved_at, on_empty_machine }
import /src/page_cache { PageCache }
import /src/record

with scenarios, PageCache = FakePageCache {}

// Writes a file whose pages begin with those bytes.
fn write_pages(file: Str, pages: [Str]) {
  hex = pages.map(page => page.pad_end(2 * record.page_size, '0')).join("")
  write_file(file, codec.from_hex(hex) else panic("it's hex"))
}

test "a file from before there were moves shows what it did, and can be moved" {
  on_empty_machine(() => {
    slots = [
      "480083f360d970f0f2848a28e437e960e7e4020042010109827c184bdd01186485ad352d96a2e144e7d5ee6382"
        + "1644f461051a801a06e0e01a801a06ea02801a06000000000019d00703ed7b31fa",
      "410083f360d970f0f2848a28e437e960e7e4010142010109827c184bdd01186485ad352d96a2e144e7d5ee6382"
        + "1644f461051a801a06e0e01a801a0642000019d00703f004ca6d",
    ]

    write_pages("car", [slots[0], slots[1], slots[0], slots[1]])
    meters = "odometer=0.1 trip_a=0.0 trip_b=0.1 oil=5.0\n"
    expect run_command("show car").stdout
      == "{meters}writes_left=13 reserved=9 slots=2 retired=none\n"
    expect run_command("move car new").stdout
      == "{meters}writes_left=16 reserved=10 slots=2 retired=none moved=0.1\n"
  })
}

// The release that kept `entered` in steps wrote these. "car" was started at 84211.3 km, driven for
// 734 m and moved to "new".
fn write_earlier_move(is_finished: Bool) {
  first =
    "540083f360d970f0f2848a28e437e960e7e4000142010119d007847c18411e095d4bdd01e01a81d90c186485ad35"
      + "2d96a2e144e7d5ee63e0e0e01c40edc43627eb0240edc4362700000040edc4362700000019d0070216a4b6ab"
  driven =
    "540083f360d970f0f2848a28e437e960e7e4010042010119d007847c18411e095d4bdd01e01a81d90c186485ad35"
      + "2d96a2e144e7d5ee63e0e0e01ca053db3627eb0240edc4362700000040edc4362700000019d0070270a3a242"
  label = "0c00c16ae11f7ea0da64482a22be78149741"
  seal = "1500c1f00e82610aad421f01c449ff3a2269a41a88d90cb6eab7a5"
  write_pages("car", [driven, first, driven, first, label, label, seal, seal])

  moved =
    "700083f360d970f0f2848a28e437e960e7e4000142010119d007847c18411e095d4bdd0183b815ad42d85d1f7ea0"
      + "da64482a22be1a88d90c1f01c449ff3a2269a41a81d90c186485ad352d96a2e144e7d5ee63e0e0e01ca053db36"
      + "27eb0240edc4362700000040edc4362700000019d00702a7e04332"
  new_label = "0c00c16ae11f01c449ff3a2269a410156a33"
  pages = [moved, moved, moved, moved, new_label, new_label]
  write_pages("new", pages[..if is_finished { 6 } else { 4 }])
}

test "files that kept the typed reading in steps still show it, and their move can be finished" {
  on_empty_machine(() => {
    is_finished = each(false, true)
    write_earlier_move(is_finished)
    expect run_command("show car") == moved_at("84212.0")
    expect run_command(if is_finished { "show new" } else { "move car new" }).stdout == """
      odometer=84212.0 trip_a=0.7 trip_b=0.7
      writes_left=3998 reserved=10 slots=2 retired=none entered=84211.3 moved=84212.0

      """

    // The file now has records of both versions.
    _ = run_command("run new", input: "pulses 66\n")
    expect run_command("show new").stdout == """
      odometer=84212.1 trip_a=0.8 trip_b=0.8
      writes_left=3997 reserved=9 slots=2 retired=none entered=84211.3 moved=84212.0

      """
  })
}

test "an earlier version's file can change its step, and gets its typed digits back from a finer one" {
  on_empty_machine(() => {
    is_finished = each(false, true)
    write_earlier_move(is_finished)
    from = if is_finished { "new coarse" } else { "car new" }
    expect run_command("move {from} --step-m 1000").stdout == """
      odometer=84212 trip_a=0 trip_b=0
      writes_left=3998 reserved=1 slots=2 retired=none entered=84211 moved=84212

      """
    expect run_command("move {if is_finished { "coarse" } else { "new" }} fine --step-m 1").stdout
      == """
        odometer=84212.034 trip_a=0.734 trip_b=0.734
        writes_left=3998 reserved=1000 slots=2 retired=none entered=84211.300 moved=84212.034

        """
  })
}
