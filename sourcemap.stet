// Builds generated text while remembering where each piece came from.

pub module

import ./builder
import ./decoding
import ./maps
import ./positions

pub type Position = positions.Position
pub type Span = positions.Span
pub type Origin = positions.Origin
pub type Builder = builder.Builder
pub type Indent = builder.Indent
pub type Output = builder.Output
pub type SourceMap = maps.SourceMap
pub type Source = maps.Source
pub type SourceText = maps.SourceText
pub type DecodeError = decoding.DecodeError
