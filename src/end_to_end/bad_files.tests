// Files that can't be used as a journal.
import crc
import server/scenarios { main_host, read_file_bytes, run_command, write_file }
import ./helpers {
  as_input, enters, expect_refusal, fridge_round, fridge_trick, win_first_duel, with_game,
  with_journal,
}

test "a file that isn't a whole journal is refused before any play, and left alone" with scenarios {
  with_game(() => {
    win_first_duel()
    whole = read_file_bytes("j") else panic("nothing was saved")
    contents = each(copy "hello".bytes, copy whole[..whole.size / 2])
    write_file("rivalry.dat", contents)
    expect_refusal("rivalry.dat")
    expect read_file_bytes("rivalry.dat") == contents
  })
}

test "a folder, a path in no folder and a file that can't be read are refused" with scenarios {
  with_game(() => {
    write_file("folder/notes", "hello")
    write_file("private", "")
    main_host().edit_disk((edit disk) => disk.denied = ["private"])
    expect_refusal(each("folder", "nowhere/rivalry.dat", "private"))
    expect read_file_bytes("folder/notes") == copy "hello".bytes
  })
}

test "a file that's forged with a good checksum is refused before any play, or else plays on"
    with scenarios {
  with_game(() => {
    revealed = ["dog 2"] + fridge_trick + ["run"]
    _ = with_journal("--seed 1", each(enters(1), revealed, copy revealed + ["swap purr glass"]))
    whole = read_file_bytes("j") else panic("nothing was saved")
    start = whole.find_or_end('\n') + 1
    change = each(u8(1), u8(2), u8(32))
    var played = 0
    for at in start..whole.size - 4 {
      var body = copy whole[start..whole.size - 4]
      body[at - start] ^= change
      write_file("j", concat([whole[..start], body, crc.crc32(0, body).le_bytes()]))
      run = run_command("--journal j", input: as_input(enters(5) + fridge_round))
      expect run.exit_code == if run.stdout.is_empty() { 2 } else { 0 }
      if run.exit_code == 0 { played += 1 }
    }

    expect played > 0
  })
}
