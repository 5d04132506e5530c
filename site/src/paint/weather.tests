// On a canvas, an angle turns clockwise from the east.
expect heading(:west) == 0.0 and heading(:north).is_near(pi / 2.0, 1e-9)
