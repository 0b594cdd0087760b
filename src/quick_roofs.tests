import sim
import ./lists
import ./worlds { map_of }

const map = map_of(2, 10, [100, 200])

test "the quick reader reads an ordinary list, wherever the pieces end" (size: u8) {
  text = each(
    "name,x,y,height\nAnn,1,2,5\nBo,12.5,3e0,6.25\nCé,99,1,0",
    "\u{feff}Height, Y ,note,X,Name\r\n\r\n5,2,,1, Ann \r\n6.25,3,x,12.5,Bo\n\n0,1,y,99,Cé\r\n",
    "name,x,y,height,mount\r\nAnn,1,2,5, barn\u{a0}\r\nBo,12.5,3,6,\r\nCé,99,1,0,silo",
    "Mount,name,x,y,height\n,Ann,1,2,5\n\nshed,Bo,12.5,3,6\n",
    "name,x,y,height,mount\n",
    "name,x,y,height,mount\nAnn,1,2,5,\nAn,1,2,5,n\nAnn,1,2,5,n\nn,1,2,5,Ann\n",
  )

  expect read(text, map, size) == lists.read_roofs(text, map)
}

test "the quick reader leaves quotes, repeated names and bad rows to the full reader" {
  row = each(
    `"Bo",1,1,5`,
    "Ann,2,2,5",
    " ,1,1,5",
    "Bo,1,1",
    "Bo,1,1,5,",
    "Bo,1\n1,5",
    "B\ro,1,1,5",
    "Bo,1,1,5\r",
    " ",
  )
  expect read("name,x,y,height\nAnn,1,1,5\n{row}", map, each(1, 99)) is none
}

test "a damaged list is read as the full reader would, or not at all" (size: u8) {
  var text = each(
    "name,x,y,height,note\r\nAnn,1,2,5,\r\nAn,12.5,3,6.25,a\n\nCy,99,1,0,b\n",
    "name,x,y,height,mount\r\nAnn,1,2,5,\r\nAn,12.5,3,6.25,n\n\nAnn,99,1,0,n\n",
  )

  for _ in 0..=Sim.below(3) {
    at = Sim.below(text.size + 1)
    rest = text[min(at + Sim.below(2), text.size)..]
    text =
      "{text[..at]}{sim.one_of(["", ",", "\n", "\r", "\"", " ", "n", "1", ".", "-", "\t"])}{rest}"
  }

  if read(text, map, size % 64) is some(roofs) { expect roofs == lists.read_roofs(text, map) }
}
