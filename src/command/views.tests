// The views that a run saves.
import server/scenarios { read_file, read_file_bytes }
import ../camera { Camera }
import ../exposure { Exposure }
import ../flipbook
import ../main { with_tool }
import ../optics { Color }
import ../pool { Face }
import ../scene { Scene }
import ../study { Study }
import ../tables { bundles, labeled }
import ../view
import ./cases { SceneFile }
import ./runs { expect_whole_report, refusal, report_of }

test "there's a view for each frame, and the light moves between them" with scenarios {
  with_tool(() => {
    _ = report_of(SceneFile("small"))
    views = [0, 1, 2].map(frame => read_file_bytes("out/view-00{frame}.ppm") else panic("no view"))
    header = "P6\n16 10\n255\n"
    for saved in views {
      expect saved.starts_with(header) and saved.size == header.size + 480
    }

    expect Set.of(views).size == 3
    expect read_file_bytes("out/view-003.ppm") is none
  })
}

test "view N shows the light and the surface of frame N, in its own file and in the loop"
    with scenarios {
  // Frames are traced four at a time, so this has two whole batches and part of another.
  scene = SceneFile("small")
    .set("loop.frames", "9")
    .set("view.from", "[0.7, 0.2, 0.8]")
    .set("view.toward", "[1.5, 0.9, 0.5]")
    .set("view.angle", "130")
  study = Study.of(Scene.read(scene.json()))
  camera = Camera.of(study)
  exposures = List.filled_by(9, frame => {
    Exposure.of(study.pool, study.sunlight, study.water.surface(frame))
  })

  with_tool(() => {
    printed = report_of(scene)
    var played = flipbook.opening(16, 10)
    for frame, exposure in exposures {
      picture = view.draw(study, camera, frame, exposure)
      expect read_file_bytes("out/view-00{frame}.ppm") == picture.ppm()
      played += flipbook.page(picture, frame, study.scene.timing)
    }

    expect read_file("out/loop.svg") == played + flipbook.closing
    (fates, surfaces) = (tables.rows(printed, "Bundles"), tables.rows(printed, "Where"))
    expect bundles(labeled(fates, "reflected")) == exposures.sum(exposure => exposure.reflected)
    expect bundles(labeled(fates, "absorbed")) == exposures.sum(exposure => exposure.absorbed)
    expect bundles(labeled(surfaces, "shelf, top")) == exposures.sum(exposure => {
      Color.all.sum(color => exposure.sheet(Face(2, :up), color).bundles)
    })
  })
}

// Returns the red in each pixel of each saved view. One ripple travels east, an eighth of a meter
// in each of eight frames. In the first, its crests are 3/16 of a meter past each whole meter.
fn marching_views(from: Str, toward: Str, angle: Str) -> List<List<Int>> {
  scene = SceneFile("marching").set("view.from", from).set("view.toward", toward)
  _ = report_of(scene.set("view.angle", angle))
  List.filled_by(8, frame => {
    saved = read_file_bytes("out/view-00{frame}.ppm") else panic("no view")
    saved.last_items(8 * 3).chunks(3).map(pixel => Int(pixel[0]))
  })
}

test "in each saved view, the floor is brightest below where a crest has got to" with scenarios {
  with_tool(() => {
    // This takes in the floor from 1 to 2 m east, so each pixel is an eighth of a meter.
    views = marching_views("[1.5, 0.3, 1.5]", "[1.5, 0.3, 2.5]", "53.13")
    brightest = views.map(reds => reds.find_max_by(red => red) else panic("there are pixels"))
    expect brightest == [1, 2, 3, 4, 5, 6, 7, 0]
  })
}

test "in each saved view, the surface overhead tilts as it does in that frame" with scenarios {
  with_tool(() => {
    // This looks east and up at the angle where level water turns from a window to a mirror. So
    // it sees the sky only while a crest is coming toward the place, which is 1.5 m east.
    views = marching_views("[0.5, 0.5, 0.852]", "[1.5, 0.5, -0.03]", "1")
    expect views.map(reds => reds[4] > 150) == [true, true, true, false, false, false, false, true]
  })
}

test "a view from the middle of the basin is accepted" with scenarios {
  with_tool(() => {
    expect refusal(SceneFile("view_from_middle").set("view.toward", "[5, 5, 5.5]"))
      == "poollight: \"view.toward\" must differ from the place that the view is seen from\n"
    expect_whole_report("view_from_middle")
  })
}
