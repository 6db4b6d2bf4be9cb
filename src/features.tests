// The alleles of every dog, with each pair in one order.
fn all_dogs() -> List<List<Allele>> {
  var dogs: List<List<Allele>> = [[]]
  for locus in Locus.all {
    var longer = List<List<Allele>>()
    for dog in dogs {
      for at, first in locus.alleles() {
        for second in locus.alleles()[at..] { longer.push(dog + [first, second]) }
      }
    }

    dogs = longer
  }

  dogs
}

test "a dog has every feature of its own look, and of no other" {
  all_looks = Set.of(coat.all_coats().map(looks.of)).keys()
  dogs = all_dogs()
  expect dogs.size == 9720
  for dog in dogs {
    parts = Feature.all.map(feature => dog.filter(allele => feature.loci().has(allele.locus)))
    fitting = all_looks.filter(look => Feature.all.all(it => it.fits(parts[Int(it)], look)))
    expect fitting == [looks.of(coat.of(dog))]
  }
}

expect Feature.all.flat_map(feature => feature.loci()) == Locus.all
