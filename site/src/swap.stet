// Two stretches of a published season's nights, which are to exchange owners.
import ./slot { Owner }

// Each stretch has `size` nights. They begin at the positions `first` and `other` in the season.
pub data Swap { first: Size, other: Size, size: Size }

// `skipped` counts the pairs that stayed as they were because of the partners in `unable`.
pub data Outcome { changed: Int = 0, skipped: Int = 0, unable: Set<Owner> = Set() }

// The stretches don't overlap, and neither runs past the end of a season that has this many nights.
pub fn Swap.fits(self, nights: Size) -> Bool {
  (@first - @other).abs() >= @size and max(@first, @other) + @size <= nights
}

// Every swap for the `size` nights from `first`, in date order.
pub fn choices(first: Size, size: Size, nights: Size) -> List<Swap> {
  List.filled_by(nights, other => Swap { first, other, size }).filter(swap => swap.fits(nights))
}
