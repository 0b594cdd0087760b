// Customers who list several mounts.
import server/scenarios { CommandResult, read_file, run_command, write_file }
import ../maps { map_with }
import ./tool { dots_in, expect_refused, hill_summary, map, pole_rows, run_on, with_tool }

// The hill is between x = 200 and x = 300, and the ground rises again at the east end.
fn farm_map() -> Text { map_with("100", ["0 0 12 0 10"]) }

test "a column of mounts ends poles.csv, even with no roofs" with scenarios {
  (options, zone_columns) = each(("", ""), ("--mhz 5800", ",bare_pole,obstacle"))
  with_tool(() => {
    _ = run_on(map, ["West,5,5,10,45"], [], options, has_mounts: true)
    expect read_file("out/poles.csv")
      == "roof,status,best_mast,best_pole,ranked_mast,ranked_pole{zone_columns},mount\n"
  })
}

test "mounts are written as names are" with scenarios {
  (mount, written) =
    each((" barn ", "barn"), ("", ""), (`"silo, top"`, `"silo, top"`), ("=A1", `"'=A1"`))

  with_tool(() => {
    _ = run_on(map, ["West,5,5,10,45"], ["Ann,15,5,5,{mount}"], has_mounts: true)
    expect pole_rows() == ["Ann,in_sight,West,0.00,West,0.00,{written}"]
  })
}

test "each of a customer's mounts has its own row and dot" with scenarios {
  homes: List<Text> = ["Farm,350,50,5,house", "Farm,450,50,3,barn", "Cottage,150,50,5,"]
  with_tool(() => {
    expect run_on(farm_map(), ["Hill,50,50,10,5000"], homes, "--flat", has_mounts: true)
      == hill_summary(1, needs_pole: 1, blocked: 1)
    expect read_file("out/poles.csv") == """
      roof,status,best_mast,best_pole,ranked_mast,ranked_pole,mount
      Farm,blocked,Hill,8.00,,,house
      Farm,needs_pole,Hill,1.00,Hill,1.00,barn
      Cottage,in_sight,Hill,0.00,Hill,0.00,

      """
    expect dots_in("mast-1.png") == [(1, 0, :blue), (3, 0, :red), (4, 0, :blue)]
  })
}

test "a customer's rows may be anywhere, and their mounts may differ just in case" with scenarios {
  with_tool(() => {
    write_file("map", farm_map())
    write_file("masts", "name,x,y,height,range\nEast,450,50,10,100\nWest,50,50,10,100\n")
    write_file(
      "roofs",
      """
        Mount,name,x,y,height
        ,Mill,350,50,5
        shed,Inn,150,50,5
        silo,Mill,550,50,9
        shed,Forge,60,50,4
        Shed,Inn,250,50,3

        """,
    )
    expect run_command("map masts roofs --out out --flat") == CommandResult {
      stdout: """
        rank  mast  new  total  alone  picture
           1  West    2      2      2  mast-2.png
           2  East    1      3      1  mast-1.png

        roofs: 3 in_sight, 0 needs_pole, 0 blocked, 1 out_of_range, 1 off_map

        """,
    }
  })
}

test "with zones, the mount follows the obstacle" with scenarios {
  land = map_with("1000", ["0 10 0"])
  homes: List<Text> = [
    "Farm,2500,500,6.99,house",
    "Farm,2500,500,13.11,chimney",
    `Farm,2500,500,13.12,"silo, top"`,
  ]

  with_tool(() => {
    expect run_on(land, ["Hill,500,500,10,5000"], homes, "--flat --mhz 5800", has_mounts: true)
      == """
        rank  mast  new  total  alone  picture
           1  Hill    1      1      1  mast-1.png

        roofs: 0 in_sight, 1 needs_pole, 1 grazing, 1 blocked, 0 out_of_range, 0 off_map

        """
    expect pole_rows() == [
      "Farm,blocked,Hill,9.13,,,3.01,1000,house",
      "Farm,grazing,Hill,3.01,,,0.00,1000,chimney",
      `Farm,needs_pole,Hill,3.00,Hill,3.00,0.00,1000,"silo, top"`,
    ]
  })
}

test "the ranking counts a customer once, however many of their mounts are served" with scenarios {
  both: List<Text> = ["West,50,50,10,100", "East,450,50,10,100"]
  homes: List<Text> = [
    "Farm,50,50,5,house", "Farm,60,50,5,barn", "Farm,150,50,5,silo",
    "Farm,350,50,5,shed", "Inn,450,50,5,",
  ]

  with_tool(() => {
    expect run_on(farm_map(), both, homes, has_mounts: true) == """
      rank  mast  new  total  alone  picture
         1  East    2      2      2  mast-2.png
         2  West    0      2      1  mast-1.png

      roofs: 5 in_sight, 0 needs_pole, 0 blocked, 0 out_of_range, 0 off_map

      """
    expect pole_rows()[0] == "Farm,in_sight,West,0.00,West,0.00,house"
  })
}

test "a place that's listed twice is refused, and nothing is written" with scenarios {
  repeated_mount = "mount must be unique among the rows with this name"
  repeated_name = "name must be unique, and not blank"
  (file, text, message) = each(
    (
      "roofs",
      "name,x,y,height,mount\nFarm,350,50,5,barn\nCottage,150,50,5,barn\nFarm,450,50,3, barn \n",
      "line 4: {repeated_mount}",
    ),
    (
      "roofs",
      "name,x,y,height,mount\nFarm,350,50,5,\nFarm,450,50,3,\n",
      "line 3: {repeated_mount}",
    ),
    (
      "roofs",
      "name,x,y,height,mount,MOUNT\nFarm,350,50,5,house,barn\n",
      "line 1: there's more than one column called mount",
    ),
    ("roofs", "name,x,y,height\nFarm,350,50,5\nFarm,450,50,3\n", "line 3: {repeated_name}"),
    (
      "masts",
      "name,x,y,height,range,mount\nHill,50,50,10,5000,top\nHill,50,50,6,5000,side\n",
      "line 3: {repeated_name}",
    ),
  )

  with_tool(() => {
    write_file("map", farm_map())
    write_file("masts", "name,x,y,height,range\nHill,50,50,10,5000\n")
    write_file("roofs", "name,x,y,height,mount\nFarm,450,50,3,barn\n")
    write_file(file, text)
    expect_refused("map masts roofs --flat", "{file}: {message}")
  })
}
