# butcher

A full-screen terminal editor for the Butcher tableau of an explicit Runge-Kutta method.

    stet build      # writes tmp/main
    tmp/main
