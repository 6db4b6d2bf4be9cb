// All that's known of two parents and their earlier puppies.
import ./genes { Gene, Locus }
import ./looks { Look }

// A dog that's given by its genotype has no look, and all six loci among its tests.
pub data Dog { look: Look?, tests: List<Gene> } where tests.all(gene => gene.has_one_locus())

// Each allele of a locus that isn't tested is an either-or of all that locus's alleles.
pub fn Dog.gene(self, locus: Locus) -> Gene {
  @tests.first_where(gene => gene.locus() == locus)
    else Gene { first: locus.alleles(), second: locus.alleles() }
}

// The weights in tally.stet could outgrow an i128 with more than 27 puppies.
pub const max_puppies = 20
pub type Puppies = List<Look> where it.size <= max_puppies

pub data Family { mother: Dog, father: Dog, puppies: Puppies }
