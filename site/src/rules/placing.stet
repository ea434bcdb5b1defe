// Whom the player chooses at a visit for the front of the nest, and whom for behind the stone.
import ./names { Name }

// One chick can't have both.
pub data Placing { front: Name? = none, stone: Name? = none } where front is none or front != stone
