// The markets' names, which are text laid over the canvas.
import shading { vec2 }
import ./rules/markets { Market }
import ./scene/geometry
import ./scene/viewport { Viewport }

pub view Labels(markets: [Market], lens: Viewport) {
  <div class="labels" class.distant={lens.pixels_per_unit() < 13.0} aria-hidden="true">
    for market in markets key market.name {
      if market.rank() == :meeting_place { continue }
      (x, y) = lens.pixel_of(
        geometry.center(market.place) + vec2(0, 1.1 + F32(min(market.houses, 12)) * 0.06)
      )
      <span class="rank-{market.rank().name}" style.left="{x}px" style.top="{y}px">
        {market.name}
      </span>
    }
  </div>
}
