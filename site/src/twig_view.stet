import ./nest { Nest }
import ./paths
import ./trial { Grip }
import ./twig { Twig }
import ./twig_mask { TwigMask }

// Draws some of a nest's twigs, woven together. No order of painting could show a weave, so each
// twig has a mask that hides it under the others. The masks rely on being painted in number order.
pub view WovenTwigs(nest: Nest, shown: [Twig], grips: [Grip]) {
  live crossings = nest.crossings().filter(found => {
    shown.has(nest.twigs[found.pair.first]) and shown.has(nest.twigs[found.pair.second])
  })

  <path class="underside" d={paths.center_lines(shown)}/>
  for twig in shown.sorted_by(it => it.id) {
    <TwigMask nest={nest} crossings={@crossings} twig={twig.id}/>
    <g mask="url(#under-{twig.id})"><TwigShape twig={twig} grip={grips[twig.id]}/></g>
  }
}

pub view TwigShape(twig: Twig, grip: Grip) {
  live line = twig.arc()

  <g class="twig grip-{grip.name}" data-twig={twig.id}>
    for bud in 0..3 {
      along = @line.half_length * (0.55 * F64(bud) - 0.7 + 0.08 * F64(twig.grain % 5))
      side = if (bud + twig.grain) % 2 == 0 { 1 } else { -1 }
      <path
        class="bark"
        d="M -6 2 Q 0 11 7 10 Q 6 5 3 1 Z"
        transform="{paths.onto(@line, along)} scale(1 {side})"
      />
    }
    <g transform={paths.onto(@line, @line.half_length - 6.0)}>
      <path
        class="leaves"
        d="M 0 0 C -4 -14 4 -24 17 -27 C 19 -14 13 -3 0 0 l 11 -18 M -4 0 C -6 11 0 19 10 21 C 11 11 6 3 -4 0 l 9 14"
      />
    </g>
    <path class="bark" d={paths.bark(twig)}/>
    <path class="shine" d={paths.center_line(@line)} stroke-dashoffset={twig.grain * 37}/>
    <path class="flecks" d={paths.center_line(@line)} stroke-dashoffset={twig.grain * 23}/>
  </g>
}
