// What `index` does to the file at the output's path.
import sim
import server/scenarios {
  check_all_or_nothing, main_host, read_file, read_file_bytes, run_command, start_command,
  write_file,
}
import ../main { refusal, with_tool }

const in_the_way = "the output exists and isn't an index, so it won't be replaced"

test "indexing never replaces a collection" with scenarios {
  with_tool(() => {
    for source in ["one", "two"] {
      expect run_command("index {source} one") == refusal(in_the_way)
    }

    expect read_file("one") == "a 1 2 4"
  })
}

test "indexing never replaces a folder, or a file that begins almost as an index does"
    with scenarios {
  with_tool(() => {
    write_file("folder/inside", "a 1")
    write_file("nearly", "xseqidx 1 2 3")
    for target in ["folder", "nearly"] {
      expect run_command("index one {target}") == refusal(in_the_way)
    }

    expect read_file("nearly") == "xseqidx 1 2 3"
  })
}

test "indexing never replaces a picture, whose first byte is the same as an index's"
    with scenarios {
  with_tool(() => {
    png: [u8; 8] = [0x89, 0x50, 0x4e, 0x47, 0x0d, 0x0a, 0x1a, 0x0a]
    write_file("picture", png)
    expect run_command("index one picture") == refusal(in_the_way)
    expect read_file_bytes("picture") == copy png[..]
  })
}

// This is what `generate | tee fresh | seqfind index - fresh` does.
test "indexing keeps a collection that's saved at the output's path while it runs" with scenarios {
  with_tool(() => {
    write_file("fresh", "")
    indexing = start_command("index - fresh")
    indexing.type_text("a 1 2 4\n")
    expect indexing.wait_for_exit(1s) is none
    write_file("fresh", "a 1 2 4\n")
    indexing.close_input()

    exit_code = indexing.wait_for_exit(1m)
    expect read_file("fresh") == "a 1 2 4\n"
    expect exit_code == 2
    expect indexing.stderr() == refusal(in_the_way).stderr
  })
}

// Nothing can stop another program from saving a file in the instant before the index is renamed.
test "indexing keeps a file that arrives at any time before the index is complete" with scenarios {
  with_tool(() => {
    expect run_command("index two complete").exit_code == 0
    complete = read_file_bytes("complete") else panic("the index was saved")
    match each("missing", "empty", "index") {
      "empty" => write_file("idx", "")
      "index" => expect run_command("index one idx").exit_code == 0
      else => {}
    }

    operation = each(1..=40)
    (result, copy_count) = sim.pause_at_file_operation(
      operation,
      1m,
      () => run_command("index two idx"),
      _ => {
        count = main_host().edit_disk(disk => disk.files.count((_, bytes) => bytes == complete))
        write_file("idx", "c 3 6 12")
        count
      },
    )

    if operation == 40 { expect copy_count is none }  // So no operation was left out.

    // Once the new index is complete, the disk has a second copy of it.
    if copy_count == 1 {
      expect read_file("idx") == "c 3 6 12"
      expect result == refusal(in_the_way)
    }
  })
}

test "whatever fails, the index is the old one or the new one" with scenarios {
  with_tool(() => {
    expect run_command("index one idx").exit_code == 0
    check_all_or_nothing("index two idx")
  })
}

test "whatever fails, the index is old or new even if a segment is synced by itself"
    with scenarios {
  with_tool(() => {
    write_file("large", "n".repeat(270_000) + " 1 2 4")
    expect run_command("index one idx").exit_code == 0
    check_all_or_nothing("index large idx")
  })
}
