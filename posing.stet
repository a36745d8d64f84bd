// Bends a character's limbs toward ranked hand and foot targets, within its joint limits.

import ./rig/skeleton
