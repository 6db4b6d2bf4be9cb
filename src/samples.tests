// Values that several modules' tests use.
import ./coat { Agouti, Coat, Markings, Merle, Pattern, Pigment }

pub fn all_coats() -> List<Coat> {
  var patterns: List<Pattern> = [:solid, :red], coats = List<Coat>()
  for agouti in Agouti.all {
    for has_brindle in [false, true] {
      for has_mask in [false, true] {
        patterns.push(:agouti(Markings { agouti, has_brindle, has_mask }))
      }
    }
  }

  for pattern in patterns {
    for pigment in Pigment.all {
      for merle in Merle.all { coats.push(Coat { pigment, pattern, merle }) }
    }
  }

  coats
}
