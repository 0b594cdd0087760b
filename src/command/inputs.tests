// Odd text in the input files, and input that's refused.
import server/scenarios { CommandResult, run_command, write_file }
import ../maps { map_with }
import ./tool { expect_refused, hill_summary, map, pole_rows, with_tool }

test "bad input is refused, and nothing is written" with scenarios {
  (arguments, message) = each(
    ("nowhere masts roofs", "nowhere: no such file or folder"),
    ("masts masts roofs", "masts: expected an Esri ASCII grid, whose header gives ncols"),
    ("map roofs roofs", "roofs: line 1: there's no column called range"),
    ("map masts latin", "latin: it isn't UTF-8 text"),
  )

  with_tool(() => {
    write_file("latin", [u8(0xe9)])
    expect_refused(arguments, message)
  })
}

test "a row of empty cells is refused, and so is a map with a byte-order mark" with scenarios {
  (file, text, message) = each(
    ("roofs", "name,x,y,height\nAnn,15,5,5\n,,,\n", "line 3: name must be unique, and not blank"),
    ("map", "\u{feff}{map}", "expected an Esri ASCII grid, whose header gives ncols"),
  )

  with_tool(() => {
    write_file(file, text)
    expect_refused("map masts roofs", "{file}: {message}")
  })
}

test "a zero-width space after a heading doesn't hide its column" with scenarios {
  with_tool(() => {
    write_file("map", map_with("1000", ["0 10 0"]))
    write_file(
      "masts",
      "name,x,y,height,range,mhz\u{200b}\n\u{2060} Hill \u{200b},500,500,10,5000,5800\n",
    )
    write_file("roofs", "name,x,y,height\nFarm,2500,500,13.11\n")
    expect run_command("map masts roofs --out out --flat").exit_code == 0
    expect pole_rows() == ["Farm,grazing,Hill,3.01,,,0.00,1000"]
  })
}

test "a zero-width space makes another customer only if it's inside the name" with scenarios {
  with_tool(() => {
    write_file(
      "roofs",
      "name,x,y,height\nAnn,15,5,5\nA\u{200b}nn,15,5,5\n\u{feff}Ann\u{200b},45,5,5\n",
    )
    expect_refused("map masts roofs --flat", "roofs: line 4: name must be unique, and not blank")
  })
}

test "ditto marks that would join two rows are refused, and nothing is written" with scenarios {
  (file, text) = each(
    ("roofs", "name,street,x,y,height\nAnn,High St,15,5,5\nBo,\",45,5,5\nCy,\",15,5,5\n"),
    (
      "masts",
      "name,x,y,height,range,owner\r\nHill,5,5,10,1000,Council\r\nMill,15,5,10,1000,\" \r\nSilo,35,5,10,1000,\"\r\n",
    ),
  )

  message = "a quote runs on into the next line; if it's a ditto mark, write the cell out"
  with_tool(() => {
    write_file(file, text)
    expect_refused("map masts roofs --flat", "{file}: line 3: {message}")
  })
}

test "a quoted cell may have several lines, be a quote or begin with a comma" with scenarios {
  with_tool(() => {
    write_file("map", map_with("10", ["0 0 50 0 0"]))
    write_file("masts", "name,x,y,height,range\nHill,5,5,10,1000\n")
    write_file(
      "roofs",
      "name,street,x,y,height\nAnn,\"1 High St,\nUpton\",15,5,5\nBo,\"\"\"\",45,5,5\nCy,\", Upton\",15,5,5\n",
    )
    expect run_command("map masts roofs --out out --flat")
      == CommandResult { stdout: hill_summary(2, blocked: 1) }
  })
}
