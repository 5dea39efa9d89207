// Separates a slowly varying background from the peaks that ride on it.

pub module

import ./core/problem
import ./core/samples

pub type Problem = problem.Problem
pub type Trace = samples.Trace
