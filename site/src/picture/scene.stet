// The picture's own state, which follows the oven smoothly, and the order that things are drawn in.
import browser
import gpu
import graphics { Frame, RenderPass }
import shading { Camera2d, Vec2, black, mix, vec2 }
import ../rules/dishes { Dish }
import ../rules/kitchen { Kitchen }
import ./cavity
import ./crumbs { Crumb }
import ./dinner
import ./paint
import ./pieces
import ./stage { Stage }
import ./steam
import ./surface { Surface }
import ./utensil { Utensil }

pub type Scene {
  dish: Dish,
  crumbs: List<Crumb>,
  time: F64 = 0.0,
  turn: Vec2 = vec2(1, 0),
  lamp: F32 = 0,
  waves: F32 = 0,
  utensil: Utensil? = none,
}

pub fn Scene.new(kitchen: Kitchen) -> Scene {
  Scene { dish: kitchen.dish, crumbs: crumbs.crumbs_of(kitchen.oven) }
}

pub fn Scene.follow(edit self, kitchen: Kitchen, seconds: F32) {
  oven = kitchen.oven
  if kitchen.dish != @dish { (@dish, @crumbs) = (kitchen.dish, crumbs.crumbs_of(oven)) }

  ease = 1 - shading.exp(seconds * -10)
  @time += seconds
  @turn = oven.turn()
  crumbs.follow(edit @crumbs, oven, ease)
  @lamp = mix(@lamp, if oven.is_running() { 1 } else { 0 }, ease)
  @waves = mix(@waves, if oven.is_heating() { 1 } else { 0 }, ease)
  pressed = mix(@utensil?.pressed else 0, if oven.is_door_open { 1 } else { 0 }, ease)
  @utensil = kitchen.hand.map(hand => Utensil { tool: kitchen.tool, at: hand.at, pressed })
}

// The part of the oven that a picture of this many pixels shows.
pub fn oven_camera(pixels: Vec2) -> Camera2d {
  paint.camera_around(Vec2.zero(), vec2(48, 48), pixels)
}

fn Scene.stage(self, camera: Camera2d, frame: Frame) -> Stage {
  // The time starts again each hour, so that it keeps its precision on the GPU.
  time = F32(@time % 3600.0)
  Stage { time, turn: @turn, blur: camera.size.y / F32(frame.height), lamp: @lamp, waves: @waves }
}

pub fn Scene.draw(self, canvas: HTMLCanvasElement) {
  var frame = Frame.new(canvas)
  camera = oven_camera(vec2(F32(frame.width), F32(frame.height)))
  stage = @stage(camera, frame)
  food = Surface.of(edit frame, gpu.Buffer.of(@crumbs), @turn)
  frame.render_to_screen(black, (edit pass) => {
    pass.camera = camera
    pass.fill(pixel => cavity.color_at(pixel.position_2d(), camera.size / 2, stage))
    @draw_food(edit pass, food, stage)
    pass.fill_with_alpha(:add, pixel => cavity.veil_at(pixel.position_2d(), stage))
    @draw_steam(edit pass, stage)
    @draw_utensil(edit pass, stage)
  })
}

fn Scene.draw_food(self, edit pass: RenderPass, food: Surface, stage: Stage) {
  pass.fill_with_alpha(:premultiplied, pixel => dinner.color_at(pixel.position_2d(), food, stage))
  pass.draw_quads(
    gpu.Buffer.of(pieces.showing(@crumbs)),
    :premultiplied,
    crumb => pieces.quad_of(crumb, stage),
    (pixel, crumb) => pieces.color_at(pixel.position_2d(), crumb, food, stage),
  )
}

fn Scene.draw_steam(self, edit pass: RenderPass, stage: Stage) {
  pass.draw_quads(
    gpu.Buffer.of(steam.wisps(@crumbs, stage)),
    :alpha,
    wisp => wisp.quad(),
    (pixel, wisp) => wisp.color_at(pixel.position_2d(), stage),
  )
}

fn Scene.draw_utensil(self, edit pass: RenderPass, stage: Stage) {
  held = @utensil else return
  pass.draw_quads(
    gpu.Buffer.of([held]),
    :premultiplied,
    it => it.quad(),
    (pixel, it) => it.color_at(pixel.position_2d(), stage),
  )
}
