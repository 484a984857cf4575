// Summarizes items as a small graph of overlapping local clusters, by the Mapper method.

pub module

import ./src/cover
import ./src/problem

pub type Scores = cover.Scores
pub type Slicing = cover.Slicing
pub type BandCount = cover.BandCount
pub type Overlap = cover.Overlap
pub type Problem = problem.Problem
