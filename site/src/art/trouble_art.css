.jiggle { animation: jiggle 0.5s ease-in-out infinite alternate; }
.flash { animation: flash 1.4s steps(2, jump-none) infinite; }
.gush { animation: gush 0.45s ease-in-out infinite alternate; }
.fall { animation: fall 1.2s ease-in infinite; }
.spin { animation: spin 9s linear infinite; }
.ride { transform: translateX(-20px); animation: ride 1.3s ease-in-out infinite alternate; }
.ride.opposite { transform: translateX(20px); animation-direction: alternate-reverse; }

@keyframes jiggle { to { transform: rotate(5deg) translateY(-2px); } }
@keyframes flash { to { opacity: 0; } }
@keyframes gush { to { transform: scale(1.06, 1.12); } }
@keyframes fall { to { transform: translateY(18px); opacity: 0; } }
@keyframes spin { to { transform: rotate(1turn); } }
@keyframes ride { from { transform: translateX(-21px); } to { transform: translateX(21px); } }
