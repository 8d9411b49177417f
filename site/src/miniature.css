svg { width: 100%; height: 100% }
.case { fill: #12112a; stroke: var(--brass); stroke-width: 14 }
.sweep { fill: #9db8e030; stroke: #9db8e080; stroke-width: 8 }
.solution { fill: none; stroke: var(--bright-gold); stroke-width: 5 }
.stone { fill: var(--light) }
