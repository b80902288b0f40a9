import ../drawing/comb { Comb }

pub view CombTeeth(comb: Comb) {
  <path class="teeth left" d={comb.left}/>
  <path class="teeth right" d={comb.right}/>
  <path class="tips" d={comb.tips}/>
}
