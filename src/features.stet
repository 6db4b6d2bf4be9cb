// Splits a look into features that are each decided by loci of their own. A dog has a look just
// when it has all five of its features, so each can be worked out alone. There are too many pairs
// of whole genotypes to try, about 94 million.
import ./coat
import ./genes { Allele, Locus }
import ./looks { Look }
import ./lemmas/factors

pub type Feature = extension | brown | dilute | markings | merle

// Dominant black and agouti go together, because either can make a coat solid.
pub fn Feature.loci(self) -> List<Locus> {
  match self {
    :extension => [:extension]
    :brown => [:brown]
    :dilute => [:dilute]
    :markings => [:black, :agouti]
    :merle => [:merle]
  }
}

// Whether a dog that has these alleles at the feature's loci could have the look.
pub fn Feature.fits(self, alleles: [Allele], look: Look) -> Bool {
  claim result == factors.has_look(alleles, look, @loci())

  shown = coat.of(alleles)
  match self {
    :extension => match look.pattern {
      :red => shown.pattern is :red
      :solid => shown.pattern is not :red
      :agouti(wanted) => shown.pattern is not :red and alleles.has(:mask) == wanted.has_mask
    }
    :brown => (shown.pigment is :liver | :lilac) == (look.pigment is :liver | :lilac)
    :dilute => (shown.pigment is :blue | :lilac) == (look.pigment is :blue | :lilac)
    :markings => match look.pattern {
      :red => true
      :solid => coat.pattern_unless_red(alleles) is :solid
      :agouti(wanted) => coat.pattern_unless_red(alleles) is :agouti(own)
        and own.agouti == wanted.agouti
        and own.has_brindle == wanted.has_brindle
    }
    :merle => look.merle is none or look.merle == shown.merle
  }
}
