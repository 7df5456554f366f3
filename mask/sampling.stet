// Labels a mask's areas with just a sample of each large one's runs, where that's enough.

part of cutout

// A product can have millions of runs, but a sample of them nearly always has a solid pixel, which
// settles its strength. So that's tried first for an area of this size or more.
const large_area = 1 << 16

fn Mask.label_blobs(self, query: Query, needs_pieces: Bool) -> List<Blob> {
  spec field = @field(query.sieve)
  claim never panics
  claim @can_sift(query, result, needs_pieces)
  claim every p: Point {
    if field.area_of(p).starts_at(p) and field.area_of(p).size() < query.smaller_than {
      any_starts_at(result, p)
    }
  }

  Query { sieve, smaller_than: listed, .. } = query
  if listed > large_area and not needs_pieces {
    sampled = @label_regions(sieve, Limits { listed, traced: large_area }).blobs()
    if sampled.all(blob => @is_settled(sieve, blob)) { return sampled }
  }

  @label_regions(sieve, Limits { listed, traced: listed }).blobs()
}

// Says whether a blob's runs are enough. A sample is if the area is no flaw, or if the sample is as
// strong as any flaw can be.
inline fn Mask.is_settled(self, sieve: Sieve, blob: Blob) -> Bool {
  proved require blob.is_area_in(@field(sieve))
  claim never panics
  claim if result { @can_judge(sieve, blob) }

  :sample(runs) = blob.runs() else return true
  proof regions.runs_are_inside(blob, runs, @field(sieve))
  @is_open_gap(sieve.kind, blob.region()) or @peak(sieve.kind.gauge(), runs) == 255
}
