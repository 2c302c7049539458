// The pictures that are made once, as the page opens.
import ./picture/countertop { Slab, cut_slab }
import ./picture/mint { Faces }
import ./rules/surface { Surface }

pub var slabs: List<Slab> = Surface.all.map(surface => cut_slab(surface))
pub var faces = Faces()
