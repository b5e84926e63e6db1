// The three pictures of a scene: in the oven, on the table, and sliced from the side.
import browser
import gpu
import graphics { Frame, RenderPass, Texture }
import shading { Camera2d, Quad, Vec2, black, transparent, vec2 }
import ./cavity
import ./cutaway { Slice }
import ./dinner
import ./dome
import ./paint
import ./pieces
import ./scene { Scene }
import ./stage { Stage }
import ./steam { Wisp }
import ./surface { Surface }
import ./dining { Serving, Tilt }
import ./thermal

fn pixels_of(frame: Frame) -> Vec2 { vec2(F32(frame.width), F32(frame.height)) }

fn oven_camera(pixels: Vec2) -> Camera2d { paint.camera_around(Vec2.zero(), vec2(46, 46), pixels) }

// The place in the oven, or on the table, that's under a point in a window of this many pixels.
pub fn place_under(point: Vec2, pixels: Vec2, is_served: Bool) -> Vec2 {
  camera = if is_served { dining.camera_for(pixels) } else { oven_camera(pixels) }
  at = camera.top_left + point / pixels * camera.size
  if is_served { dining.place_under(at) } else { at }
}

pub fn draw_window(scene: Scene, canvas: HTMLCanvasElement) {
  frame = Frame.new(canvas)
  if scene.tip is some(tip) {
    draw_table(scene, frame, Tilt { tip })
  } else {
    draw_oven(scene, frame)
  }
}

fn draw_oven(scene: Scene, take frame: Frame) {
  camera = oven_camera(pixels_of(frame))
  stage = scene.stage(camera.size.y / F32(frame.height))
  food = Surface.of(edit frame, gpu.Buffer.of(scene.crumbs), scene.turn)
  stacks = if scene.heat_map > 0.01 {
    thermal.map_stacks(edit frame, scene.crumbs, scene.turn)
  } else {
    none
  }

  (slice_y, dimming) = (scene.slice_y, scene.heat_map * 0.8)
  frame.render_to_screen(black, (edit pass) => {
    pass.camera = camera
    pass.fill(pixel => cavity.color_at(pixel.position_2d(), camera.size / 2, stage))
    draw_food(edit pass, scene, food, stage)
    draw_lid(edit pass, scene, stage)
    draw_steam(edit pass, scene.wisps(scene.crumbs, stage), stage)

    // The oven is dimmed for the heat map, which goes over the waves and dashes to keep its colors.
    if stacks is not none { pass.fill_with_alpha(:alpha, _ => black.with_alpha(dimming)) }
    pass.fill_with_alpha(:add, pixel => cavity.veil_at(pixel.position_2d(), stage))
    pass.fill_with_alpha(:alpha, pixel => cutaway.guide_at(pixel.position_2d(), slice_y, stage))
    if stacks is some(map) { draw_heat_map(edit pass, food, map, stage, scene.heat_map) }
    if scene.heat_map > 0.5 { draw_marker(edit pass, scene.coldest_place().xy(), stage) }
    draw_utensil(edit pass, scene, stage)
  })
}

const top_view_pixels = 1024

fn draw_table(scene: Scene, take frame: Frame, tilt: Tilt) {
  camera = dining.camera_for(pixels_of(frame))
  stage = Stage { ..scene.stage(camera.size.y / F32(frame.height)), lamp: 0.8 }
  food = Surface.of(edit frame, gpu.Buffer.of(scene.crumbs), scene.turn)
  slice = Slice.of(edit frame, scene.crumbs, scene.turn, scene.slice_y)
  top_view = frame.render_to_texture(top_view_pixels, top_view_pixels, transparent, (edit pass) => {
    pass.camera = surface.area
    draw_food(edit pass, scene, food, stage)
  })

  stacks = thermal.map_stacks(edit frame, scene.crumbs, scene.turn)
  serving = Serving { tilt, food, stacks, slice, top_view }
  wisps = scene.wisps(scene.crumbs.filter(it => it.at.rotate(scene.turn).y < slice.y), stage)
  frame.render_to_screen(black, (edit pass) => {
    pass.camera = camera
    pass.fill(pixel => dining.setting_at(pixel.position_2d(), tilt, stage))
    pass.fill_with_alpha(:premultiplied, pixel => serving.remains_at(pixel.position_2d()))
    draw_steam(edit pass, wisps.map(it => Wisp { ..it, at: tilt.project(it.at, 6) }), stage)
    pass.fill_with_alpha(:premultiplied, pixel => serving.maps_at(pixel, stage))

    // The coldest morsel is ringed whenever the slice passes through it.
    coldest = scene.coldest_place()
    if (coldest.y - slice.y).abs() < 1 {
      draw_marker(edit pass, tilt.project(coldest.xy(), coldest.z), stage)
    }
  })
}

pub fn draw_cutaway(scene: Scene, canvas: HTMLCanvasElement) {
  var frame = Frame.new(canvas)
  camera = paint.camera_around(vec2(0, -3.7), vec2(36, 9.6), pixels_of(frame))
  blur = camera.size.y / F32(frame.height)
  food = Surface.of(edit frame, gpu.Buffer.of(scene.crumbs), scene.turn)
  slice = Slice.of(edit frame, scene.crumbs, scene.turn, scene.slice_y)
  frame.render_to_screen(black, (edit pass) => {
    pass.camera = camera
    slice.draw(edit pass, food, blur)
  })
}

fn draw_food(edit pass: RenderPass, scene: Scene, food: Surface, stage: Stage) {
  pass.fill_with_alpha(:premultiplied, pixel => dinner.color_at(pixel.position_2d(), food, stage))
  pass.draw_quads(
    gpu.Buffer.of(pieces.showing(scene.crumbs)),
    :premultiplied,
    crumb => pieces.quad_of(crumb, stage),
    (pixel, crumb) => pieces.color_at(pixel.position_2d(), crumb, food, stage),
  )
}

fn draw_lid(edit pass: RenderPass, scene: Scene, stage: Stage) {
  // The heat map doesn't quite hide what's under it, so the mist clears as it comes on.
  mist = (scene.mist else return) * (1 - scene.heat_map)
  pass.fill_with_alpha(:premultiplied, pixel => dome.color_at(pixel.position_2d(), mist, stage))
}

fn draw_heat_map(
  edit pass: RenderPass,
  food: Surface,
  stacks: Texture,
  stage: Stage,
  opacity: F32,
) {
  pass.fill_with_alpha(:premultiplied, pixel => {
    map = thermal.overhead(pixel, pixel.position_2d(), food, stacks, stage, relief: 0.7)
    map.rgb().opaque() * (map.a * opacity)
  })
}

fn draw_steam(edit pass: RenderPass, wisps: [Wisp], stage: Stage) {
  pass.draw_quads(
    gpu.Buffer.of(wisps),
    :alpha,
    wisp => wisp.quad(),
    (pixel, wisp) => wisp.color_at(pixel.position_2d(), stage),
  )
}

fn draw_utensil(edit pass: RenderPass, scene: Scene, stage: Stage) {
  tool = scene.utensil else return
  pass.draw_quads(
    gpu.Buffer.of([tool]),
    :premultiplied,
    it => it.quad(),
    (pixel, it) => it.color_at(pixel.position_2d(), stage),
  )
}

fn draw_marker(edit pass: RenderPass, at: Vec2, stage: Stage) {
  pass.draw_quads(
    gpu.Buffer.of([at]),
    :alpha,
    center => Quad.square(center, 1.6),
    (pixel, center) => thermal.marker_at(pixel.position_2d() - center, stage),
  )
}
