// The rules count whole grains, but steering and drawing use Vec2s that are measured in steps.
import shading { Vec2, vec2 }

// The colony's range is an ellipse around the nest, which reaches this far east and south.
pub const range = vec2(300, 175)
