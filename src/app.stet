// The state of the interface, and what the user can do to it. Nothing here knows about keys.
import ./camera { Camera }

pub data App { camera: Camera = Camera.new() }
