.striking { min-height: 1lh }
