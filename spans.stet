// A collection of keyed spans that nest or stay apart.

pub module

import ./geometry

pub type Span<P: Ordered + Copy + Owned> = geometry.Span<P>
pub type OutOfOrder = geometry.OutOfOrder
