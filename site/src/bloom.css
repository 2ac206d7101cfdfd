.bloom { width: var(--bloom-size, 2.25rem); height: var(--bloom-size, 2.25rem); flex: none }
.sepal, .petal { stroke: color-mix(in oklab, var(--petal), var(--lip) 45%); stroke-width: 1 }
.sepal { fill: color-mix(in oklab, var(--petal), white 35%) }
.petal { fill: var(--petal) }
.vein { fill: none; stroke: var(--lip); stroke-linecap: round; opacity: .28 }
.lip { fill: var(--lip) }
.column { fill: #ffd75e }

.bloom-magenta { --petal: #d4499f; --lip: #7c1256 }
.bloom-pink { --petal: #f3a9cb; --lip: #c23a80 }
.bloom-violet { --petal: #a679dc; --lip: #56299a }
.bloom-blue { --petal: #8ea4ee; --lip: #3743ad }
.bloom-red { --petal: #e0524d; --lip: #8a1a26 }
.bloom-orange { --petal: #f59a48; --lip: #b8421a }
.bloom-yellow { --petal: #f3d04e; --lip: #a8561c }
.bloom-green { --petal: #b2d26a; --lip: #3f5528 }
.bloom-white { --petal: #fff; --lip: #a9701c }
