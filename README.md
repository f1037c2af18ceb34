# precise

Reruns a randomized simulation with fresh seeds until every requested measurement is precise enough, and warns when failed runs could bias the answer.
