.round small { display: block }
.round dd { flex: none }
