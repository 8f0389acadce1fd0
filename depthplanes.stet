// Stores depth pictures as flat patches that are split along straight edges.

pub module

import ./src/picture
import ./src/tolerance

pub type Side = picture.Side

pub type Picture = picture.Picture
pub type WrongSize = picture.WrongSize
pub type Tolerance = tolerance.Tolerance
