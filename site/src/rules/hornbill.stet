// The drawing that the page opens with. It uses nothing that the editor's own tools can't make.
import ./geometry { Bounds, Vec, vec }
import ./grating { Grating }
import ./outline { Node }
import ./pose { Change, Pose }
import ./project { Project }
import ./sketch
import ./track { Frame, Track }

const frames = 4

pub fn hornbill() -> Project {
  var it = Project("The hornbill flies home", frames: frames)
  it.add("Sun", :orange, still(sketch.oval(vec(90.0, 90.0), vec(350.0, 350.0))))
  it.add("Treetops", :green, still(treetops))
  it.add("Far wing", :black, flapping(wing, shoulder + vec(-5.0, -5.0), lean: 12.0))
  it.add("Tail tip", :yellow, wagging(tail_tip))
  it.add("Tail", :black, wagging(tail))
  it.add("Casque", :red, still(casque))
  it.add("Body", :black, still(body))
  it.add("Bill", :yellow, still(bill))
  it.add("Eye", :paper, still(sketch.oval(vec(1068.0, 458.0), vec(1112.0, 502.0))))
  it.add("Near wing", :indigo, flapping(wing, shoulder, lean: -9.0))
  it.add("Wing patch", :sky, flapping(wing_patch, shoulder, lean: -9.0))
  it.add("Loose feather", :red, swaying(feather))
  it
}

fn still(nodes: [Node]) -> Track {
  keyed(Pose.drawn(nodes, Bounds.around(nodes.map(node => node.at)).middle()), [(0, [])])
}

// Each key lists its frame, and how it differs from the pose that was drawn.
fn keyed(drawn: Pose, keys: [(Int, List<Change>)]) -> Track {
  var track = Track(Frame { index: keys[0].0, count: frames }, drawn)
  for (index, changes) in keys {
    var pose = drawn
    for change in changes { pose = pose.changed(change) }
    track.set_key(Frame { index, count: frames }, pose)
  }

  track
}

// Seen from the side, a beating wing shortens, and then grows again below the body.
fn flapping(nodes: [Node], pivot: Vec, lean: F64) -> Track {
  var track = Track(Frame { index: 0, count: frames }, Pose { pivot, nodes })
  for index, lift in [1.0, 0.5, -0.92, -0.48] {
    beat = nodes.map(node => Node { ..node, at: node.at * vec(1.0, lift) })
    track.set_key(
      Frame { index, count: frames },
      Pose { pivot, nodes: beat, turn: lean * lift.sign() },
    )
  }

  track
}

fn wagging(nodes: [Node]) -> Track {
  keyed(Pose.drawn(nodes, vec(580.0, 650.0)), [(0, [:turn(-5.0)]), (2, [:turn(9.0)])])
}

// It's too narrow on the two frames where it stands upright, which shows what a warning looks like.
fn swaying(nodes: [Node]) -> Track {
  drawn = Pose { pivot: vec(1330.0, 830.0), nodes }
  keyed(drawn, [(1, [:turn(65.0)]), (3, [:turn(-65.0)])])
}

fn curve(x: Int, y: Int) -> Node { Node { at: vec(F64(x), F64(y)) } }

fn corner(x: Int, y: Int) -> Node { Node { ..curve(x, y), is_corner: true } }

const shoulder = vec(755.0, 625.0)

// The wing, its patch and the feather are measured from their pivots.
const wing: List<Node> = [
  corner(95, 30), curve(150, -150), curve(120, -310), curve(20, -450), corner(-110, -530),
  corner(-65, -410), corner(-195, -465), corner(-125, -345), corner(-260, -370), corner(-165, -265),
  corner(-285, -260), corner(-180, -180), corner(-270, -150), corner(-175, -95), corner(-230, -50),
  corner(-110, 35),
]

const wing_patch: List<Node> = [
  corner(60, -30), curve(92, -150), curve(68, -280), corner(0, -365), curve(-50, -250),
  curve(-78, -130), corner(-70, -30),
]

const feather: List<Node> = [corner(0, -80), curve(9, -20), corner(0, 80), curve(-9, -20)]

const body: List<Node> = [
  corner(510, 630), curve(660, 560), curve(850, 535), curve(965, 500), corner(1000, 460),
  corner(945, 425), corner(1015, 420), corner(985, 375), curve(1080, 400), corner(1160, 425),
  corner(1165, 555), curve(1080, 590), curve(980, 680), curve(820, 745), curve(650, 730),
  corner(520, 700),
]

const bill: List<Node> = [
  corner(1150, 420), curve(1290, 435), curve(1420, 500), corner(1510, 610), curve(1370, 540),
  corner(1225, 515), curve(1340, 560), corner(1440, 630), curve(1290, 585), corner(1150, 562),
  curve(1155, 490),
]

const casque: List<Node> = [
  corner(1085, 420), curve(1120, 350), curve(1240, 330), corner(1415, 365), curve(1365, 410),
  corner(1350, 475), corner(1170, 450),
]

const tail: List<Node> = [
  corner(580, 615), corner(215, 635), curve(205, 715), corner(240, 790), corner(590, 700),
]

const tail_tip: List<Node> = [
  corner(260, 634), curve(130, 642), curve(95, 680), corner(135, 702), curve(85, 735),
  corner(140, 760), curve(118, 795), curve(165, 808), corner(280, 778),
]

const treetops: List<Node> = [
  corner(0, 1040), curve(110, 1000), corner(230, 1070), curve(340, 1055), corner(440, 1135),
  curve(560, 1118), corner(680, 1170), curve(820, 1148), corner(960, 1170), curve(1070, 1105),
  corner(1190, 1115), curve(1290, 1030), corner(1420, 1045), curve(1500, 975), corner(1600, 970),
  corner(1600, 1200), corner(0, 1200),
]
