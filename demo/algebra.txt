# The built-in letters don't suit these sorts, so they're for trying house.letters.
mul_assoc: ∀ _0 : Group, ∀ _1 _2 _3 : carrier _0, _1 * _2 * _3 = _1 * (_2 * _3)
add_comm: ∀ R : Ring, ∀ _0 _1 : carrier R, _0 + _1 = _1 + _0
sub_self: ∀ V : Module Real, ∀ _0 : V, _0 - _0 = 0
