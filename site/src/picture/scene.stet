// The picture's own state, which follows the oven smoothly, and the order that things are drawn in.
import browser
import gpu
import graphics { Frame, RenderPass }
import shading { Camera2d, Vec2, black, mix, vec2 }
import ../rules/dishes { Dish }
import ../rules/kitchen { Kitchen }
import ../rules/plate
import ./cavity
import ./crumbs { Crumb }
import ./cutaway { Slice }
import ./dinner
import ./paint
import ./pieces
import ./stage { Stage }
import ./steam
import ./surface { Surface }
import ./thermal
import ./utensil { Utensil }

pub type Scene {
  dish: Dish,
  crumbs: List<Crumb>,
  time: F64 = 0.0,
  turn: Vec2 = vec2(1, 0),
  lamp: F32 = 0,
  waves: F32 = 0,
  heat_map: F32 = 0,
  slice_y: F32 = 0,
  utensil: Utensil? = none,
}

pub fn Scene.new(kitchen: Kitchen) -> Scene {
  Scene { dish: kitchen.dish, crumbs: crumbs.crumbs_of(kitchen.oven) }
}

pub fn Scene.follow(edit self, kitchen: Kitchen, shows_heat: Bool, seconds: F32) {
  oven = kitchen.oven
  if kitchen.dish != @dish { (@dish, @crumbs) = (kitchen.dish, crumbs.crumbs_of(oven)) }

  ease = 1 - shading.exp(seconds * -10)
  @time += seconds
  @turn = oven.turn()
  crumbs.follow(edit @crumbs, oven, ease)
  @lamp = mix(@lamp, if oven.is_running() { 1 } else { 0 }, ease)
  @waves = mix(@waves, if oven.is_heating() { 1 } else { 0 }, ease)
  @heat_map = mix(@heat_map, if shows_heat { 1 } else { 0 }, ease)
  @slice_y = mix(@slice_y, @place_to_slice(kitchen).y, ease * 0.6)
  pressed = mix(@utensil?.pressed else 0, if oven.is_door_open { 1 } else { 0 }, ease)
  @utensil = kitchen.hand.map(hand => Utensil { tool: kitchen.tool, at: hand.at, pressed })
}

// The slice goes through the hand if it's over the plate, and otherwise through the coldest crumb.
fn Scene.place_to_slice(self, kitchen: Kitchen) -> Vec2 {
  if kitchen.hand is some(hand) and hand.at.length() < plate.radius { return hand.at }
  @coldest_crumb().at.rotate(@turn)
}

fn Scene.coldest_crumb(self) -> Crumb {
  @crumbs.min_by(crumb => crumb.warmth) else panic("a meal is never empty")
}

// The part of the oven that a picture of this many pixels shows.
pub fn oven_camera(pixels: Vec2) -> Camera2d {
  paint.camera_around(Vec2.zero(), vec2(48, 48), pixels)
}

fn Scene.stage(self, camera: Camera2d, frame: Frame) -> Stage {
  // The time starts again each hour, so that it keeps its precision on the GPU.
  time = F32(@time % 3600.0)
  Stage { time, turn: @turn, blur: camera.size.y / F32(frame.height), lamp: @lamp, waves: @waves }
}

pub fn Scene.draw(self, canvas: HTMLCanvasElement) {
  var frame = Frame.new(canvas)
  camera = oven_camera(vec2(F32(frame.width), F32(frame.height)))
  stage = @stage(camera, frame)
  food = Surface.of(edit frame, gpu.Buffer.of(@crumbs), @turn)
  frame.render_to_screen(black, (edit pass) => {
    pass.camera = camera
    pass.fill(pixel => cavity.color_at(pixel.position_2d(), camera.size / 2, stage))
    @draw_food(edit pass, food, stage)
    @draw_steam(edit pass, stage)
    if @heat_map > 0.01 { @draw_heat_map(edit pass, food, stage) }
    pass.fill_with_alpha(:add, pixel => cavity.veil_at(pixel.position_2d(), stage))
    pass.fill_with_alpha(:alpha, pixel => cutaway.guide_at(pixel.position_2d(), @slice_y, stage))
    @draw_utensil(edit pass, stage)
  })
}

fn Scene.draw_food(self, edit pass: RenderPass, food: Surface, stage: Stage) {
  pass.fill_with_alpha(:premultiplied, pixel => dinner.color_at(pixel.position_2d(), food, stage))
  pass.draw_quads(
    gpu.Buffer.of(pieces.showing(@crumbs)),
    :premultiplied,
    crumb => pieces.quad_of(crumb, stage),
    (pixel, crumb) => pieces.color_at(pixel.position_2d(), crumb, food, stage),
  )
}

// The rest of the oven is dimmed, so that the colors stand out.
fn Scene.draw_heat_map(self, edit pass: RenderPass, food: Surface, stage: Stage) {
  pass.fill_with_alpha(:premultiplied, pixel => {
    map = thermal.overhead(pixel, pixel.position_2d(), food, stage)
    black.with_alpha(0.8).mix(map.rgb().opaque(), map.a) * @heat_map
  })
}

fn Scene.draw_steam(self, edit pass: RenderPass, stage: Stage) {
  pass.draw_quads(
    gpu.Buffer.of(steam.wisps(@crumbs, stage)),
    :alpha,
    wisp => wisp.quad(),
    (pixel, wisp) => wisp.color_at(pixel.position_2d(), stage),
  )
}

fn Scene.draw_utensil(self, edit pass: RenderPass, stage: Stage) {
  held = @utensil else return
  pass.draw_quads(
    gpu.Buffer.of([held]),
    :premultiplied,
    it => it.quad(),
    (pixel, it) => it.color_at(pixel.position_2d(), stage),
  )
}

pub fn Scene.draw_cutaway(self, canvas: HTMLCanvasElement) {
  var frame = Frame.new(canvas)
  pixels = vec2(F32(frame.width), F32(frame.height))
  camera = paint.camera_around(vec2(0, -3.7), vec2(36, 9.6), pixels)
  food = Surface.of(edit frame, gpu.Buffer.of(@crumbs), @turn)
  slice = Slice.of(edit frame, @crumbs, @turn, @slice_y)
  frame.render_to_screen(black, (edit pass) => {
    pass.camera = camera
    slice.draw(edit pass, food, camera.size.y / pixels.y)
  })
}
