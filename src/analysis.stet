// A tableau with all that has been worked out about it, so that drawing the screen is quick.
import ./conditions { Verdict }
import ./experiments { Measurement }
import ./stability { Stability }
import ./tableau { Tableau }

pub type Analysis {
  pub readonly tableau: Tableau,
  pub readonly verdict: Verdict,
  pub readonly stability: Stability,
  pub readonly measurements: List<Measurement>,
}
  // No result is ever one that belongs to another table.
  claim @verdict == conditions.judge(@tableau)
  claim identical(@stability, stability.of(@tableau))
  claim identical(@measurements, experiments.measure(@tableau))

pub fn Analysis.of(take tableau: Tableau) -> Analysis {
  claim result.tableau == old tableau

  Analysis {
    verdict: conditions.judge(tableau),
    stability: stability.of(tableau),
    measurements: experiments.measure(tableau),
    tableau,
  }
}
